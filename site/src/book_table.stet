// A set's mark book.
import icons { Icon }
import locale
import extra/data_table { column, DataTable }
import ../../share/homework_sets { column_heading }
import ../../src/mark_book { Book, Column, Row }
import ../../src/status { Mark }
import ./extension_dialog { ExtensionDialog }
import ./layout { StatusBadge }

pub view BookTable(set_id: Str, due: Moment, book: Book) {
  var extending: Text? = none
  live columns = [
    column("name", "Student", also_shows: ["email"]),
    column("totals.on_time", "On time"),
    column("totals.late", "Late"),
    column("totals.out_of", "Out of"),
    column("totals.slips", "Slips"),
    column("totals.hints", "Hints"),
    column("deadline", "Deadline"),
  ]
    + book.columns.map(
      it => column(it.id, column_heading(it.title, it.is_withdrawn), has_data: false)
    )
  live table = data_table.table(book.rows, row => row.id, @columns, default_sort: "name")

  <DataTable
    table={@table}
    class="mark-book pin-first"
    label="Mark book"
    empty="No students have joined yet."
  >
    view cell(row, field) {
      if book.columns.find_where(it => it.id == field) is some(at) {
        <MarkCell row={row} problem={book.columns[at]} mark={row.marks[at]}/>
      } else {
        match field {
          "name" => <div class="student">
            <span>{row.name}</span><small class="email">{row.email}</small>
          </div>
          "deadline" => <DeadlineCell row={row} due={due} on.extend={@extending = row.id}/>
          else => "{@table.cell_text(row, field)}"
        }
      }
    }
  </DataTable>
  if book.rows.first_where(row => row.id == @extending) is some(row) {
    <ExtensionDialog set_id={set_id} due={due} row={row} on.close={@extending = none}/>
  }
}

view DeadlineCell(row: Row, due: Moment, on.extend) {
  <span class="deadline">
    "{locale.date_time(row.deadline)}"
    if row.deadline > due { " " <span class="badge">"Extended"</span> }
    <button
      class="ghost icon small"
      aria-label="Extension for {row.name}"
      title="Extension"
      on.click={on.extend()}
    >
      <Icon name={icons.calendar_plus}/>
    </button>
  </span>
}

view MarkCell(row: Row, problem: Column, mark: Mark) {
  if mark is :not_started {
    <span><StatusBadge status={mark}/></span>  // The table indents a bare badge differently.
  } else {
    <a
      href="/problems/{problem.id}/attempts/{row.id}"
      aria-label="{mark.label}. Replay {row.name}'s attempt at {problem.title}"
    >
      <StatusBadge status={mark}/>
    </a>
  }
}
