// What a lecturer does to problems, sets and extensions, and how she reads a mark book.
import calls { Edit, Seen }
import csv
import server/scenarios { TestClient }
import ../algebra/matrix { cells }
import ../authoring { ManagedProblem, Wording }
import ../extensions
import ../mark_book { Row }
import ../sets { Plan }
import ../state { Minute, Title }
import ./clock { march }

// ## Problems

pub fn wording(title: Title, table: Str) -> Wording {
  Wording { title, instructions: "", rows: cells(table) }
}

// These two add a problem, and return its id.
pub fn hidden(lecturer: TestClient, title: Title, table: Str = "2 6") -> Text {
  lecturer.send(Server.authoring.add(wording(title, table)))
}

pub fn published(lecturer: TestClient, title: Title, table: Str) -> Text {
  id = hidden(lecturer, title, table)
  set_published(lecturer, id, true)
  id
}

pub fn as_seen(lecturer: TestClient, id: Str) -> Seen<ManagedProblem> {
  Seen.of(lecturer.send(Server.authoring.one(id)))
}

pub fn set_published(lecturer: TestClient, id: Str, is_published: Bool) {
  lecturer.send(Server.authoring.set_published(as_seen(lecturer, id), is_published))
}

// ## Sets

pub fn plan(title: Title, opens: Str, due: Str, problem_ids: List<Text>) -> Plan {
  Plan { title, opens: march(opens), due: march(due), problem_ids }
}

// The set that most scenes use. Unless `opens` is given, it's open from the scene's start.
pub fn week(problem_ids: List<Text>, title: Title = "Week", opens: Str = "01 09:00") -> Plan {
  plan(title, opens, "08 17:00", problem_ids)
}

// Returns its id.
pub fn add_set(lecturer: TestClient, wanted: Plan) -> Text {
  lecturer.send(Server.sets.add(wanted))
}

pub fn plan_of(lecturer: TestClient, id: Str) -> Plan { lecturer.send(Server.sets.one(id)).plan }

pub fn change_set(lecturer: TestClient, id: Str, change: fn(edit Plan)) {
  saved = plan_of(lecturer, id)
  var changed = copy saved
  change(edit changed)
  _ = lecturer.send(Server.sets.update(id, Edit.of(saved, changed)))
}

pub fn delete_set(lecturer: TestClient, id: Str) {
  lecturer.send(Server.sets.delete(Seen.of(lecturer.send(Server.sets.one(id)))))
}

// ## Extensions and marks

pub fn extend(lecturer: TestClient, set_id: Str, name: Str, until: Minute) {
  row = row_of(lecturer, set_id, name)
  _ = lecturer.send(Server.extensions.give(set_id, row.id, Edit.of(row.extension, some(until))))
}

pub fn end_extension(lecturer: TestClient, set_id: Str, name: Str) {
  row = row_of(lecturer, set_id, name)
  lecturer.send(Server.extensions.remove(set_id, row.id, Seen.of(row.extension)))
}

pub fn row_of(lecturer: TestClient, set_id: Str, name: Str) -> Row {
  rows = lecturer.send(Server.mark_book.one(set_id)).rows
  copy (rows.first_where(row => row.name == name) else panic("she has no row"))
}

pub fn file_rows(lecturer: TestClient, set_id: Str) -> List<List<Text>> {
  body = lecturer.get("/sets/{set_id}/marks.csv").body
  csv.rows(body.strip_prefix("\u{feff}") else panic("Excel needs that mark"), ',')
}
