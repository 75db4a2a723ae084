// Who has finished a problem, and how it went for each of them.
import icons { Icon }
import extra/data_table { column, DataTable, FilterOption }
import widgets/relative_time { RelativeTime }
import ../../src/results { StudentLine }
import ../../src/status { Status }
import ./layout { StatusBadge }

// A class list has no deadline, so nobody on it is on time or late.
const statuses: List<Status> = [:not_started, :working, :finished]

pub view ClassList(problem_id: Str, students: List<StudentLine>) {
  live filters = statuses.map(it => FilterOption { value: it.name, label: it.label })
  live columns = [
    column("name", "Student", also_shows: ["email"]),
    column("status", "Status", options: @filters),
    column("moves", "Moves"),
    column("slips", "Slips"),
    column("hints", "Hints"),
    column("last_at", "Last step"),
    data_table.actions_column("Replay", width: 110),
  ]
  live table = data_table.table(students, line => line.id, @columns, default_sort: "name")

  <dl class="stats">
    for status in statuses.reversed() {
      <div><dt>{status.label}</dt><dd>"{students.count(line => line.status == status)}"</dd></div>
    }
  </dl>
  <DataTable
    table={@table}
    class="class-list"
    label="Students"
    empty="No students have joined yet."
  >
    view cell(line, field) {
      match field {
        "name" => <div><span>{line.name}</span><small class="email">{line.email}</small></div>
        "status" => <StatusBadge status={line.status}/>
        "last_at" => if line.last_at is some(at) { <RelativeTime at={at} is_past={true}/> }
        "actions" => if line.status != :not_started {
          <a
            class="button small"
            href="/problems/{problem_id}/attempts/{line.id}"
            aria-label="Replay {line.name}'s attempt"
          >
            <Icon name={icons.play}/>
            "Replay"
          </a>
        }
        else => "{@table.cell_text(line, field)}"
      }
    }
  </DataTable>
}
