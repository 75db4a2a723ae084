// A set's mark book.
import locale
import extra/data_table { column, DataTable }
import ../../src/mark_book { Book, Column, Row }
import ../../src/marks { Mark }
import ./layout { MarkBadge }

pub view BookTable(book: Book) {
  live columns = [column("name", "Student", also_shows: ["email"])]
    + book.columns.map(it => column(it.id, heading(it), has_data: false))
    + [
      column("deadline", "Deadline"),
      column("totals.on_time", "On time"),
      column("totals.late", "Late"),
      column("totals.out_of", "Out of"),
      column("totals.slips", "Slips"),
      column("totals.hints", "Hints"),
    ]
  live table = data_table.table(book.rows, row => row.id, @columns, default_sort: "name")

  <DataTable
    table={@table}
    class="mark-book pin-first"
    label="Mark book"
    empty="No students have joined yet."
  >
    view cell(row, field) {
      if book.columns.find_where(it => it.id == field) is some(at) {
        <MarkCell row={row} problem={book.columns[at]} mark={row.marks[at]}/>
      } else {
        match field {
          "name" => <div><span>{row.name}</span><small class="email">{row.email}</small></div>
          "deadline" => "{locale.date_time(row.deadline)}"
          else => "{@table.cell_text(row, field)}"
        }
      }
    }
  </DataTable>
}

fn heading(problem: Column) -> Text {
  if problem.is_withdrawn { "{problem.title} (Withdrawn)" } else { problem.title }
}

view MarkCell(row: Row, problem: Column, mark: Mark) {
  if mark is :not_started {
    <MarkBadge mark={mark}/>
  } else {
    <a
      href="/problems/{problem.id}/attempts/{row.id}"
      aria-label="{mark.label}. Replay {row.name}'s attempt at {problem.title}"
    >
      <MarkBadge mark={mark}/>
    </a>
  }
}
