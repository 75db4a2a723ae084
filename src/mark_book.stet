// A set's marks as lecturers see them, with a row for each student and a column for each problem.
import fields
import server/backend { Staff }
import server/members { Member }
import ./access
import ./account
import ./marks { Mark, Score, Totals }
import ./state { database, Minute, State }

pub data Column { key id: Text, title: Text, is_withdrawn: Bool }

// It has a mark for each column.
pub data Row {
  id: Text,
  name: Text,
  email: Text,
  extension: Minute?,
  deadline: Moment,
  marks: List<Mark>,
  totals: Totals,
}

pub Row is fields.Fields

pub data Book { title: Text, columns: List<Column>, rows: List<Row> }

export query one(lecturer: Staff, id: Text) -> Book {
  book_of(database.state(), lecturer, access.everyone(lecturer), id)
}

fn book_of(db: State, lecturer: Staff, everyone: [Member], set_id: Str) -> Book {
  title = access.managed_set(db, lecturer, set_id).title
  columns = db.problems_in(set_id).map(id => {
    problem = access.managed_problem(db, lecturer, id)
    Column { id, title: problem.exercise.title, is_withdrawn: problem.is_withdrawn() }
  })

  listed = everyone.filter(member => has_row(db, lecturer, member, set_id))
  Book {
    title,
    rows: listed.map(member => row_for(db, lecturer, member, set_id, columns)),
    columns,
  }
}

// As on a class list, every current student has one, and so does anyone else who made an attempt.
pub fn has_row(db: State, lecturer: Staff, member: Member, set_id: Str) -> Bool {
  access.is_enrolled(member)
    or db.problems_in(set_id).any(id => access.attempt_by(db, lecturer, id, member.id) is not none)
}

fn row_for(db: State, lecturer: Staff, member: Member, set_id: Str, columns: [Column]) -> Row {
  reader = access.for_lecturer(lecturer, member.id)
  deadline = db.deadline_of(reader, set_id) else panic("the set exists")
  scores = columns.map(it => Score(db.attempt_of(reader, it.id), deadline, it.is_withdrawn))
  Row {
    id: member.id,
    name: account.name_of(db, member.id),
    email: member.name,
    extension: db.extension_of(reader, set_id),
    deadline,
    marks: scores.map(score => score.mark),
    totals: Totals.of(scores),
  }
}
