// A set's marks as lecturers see them, with a row for each student and a column for each problem.
import fields
import server/backend { Staff }
import server/members { Member }
import ./access
import ./account
import ./marks { Score, Totals }
import ./state { database, Minute, State }
import ./status { Mark, mark_of }

pub data Column { key id: Text, title: Text, is_withdrawn: Bool }

// It has a mark for each column.
pub data Row {
  id: Text,
  name: Text,
  email: Text,
  extension: Minute?,
  deadline: Moment,
  marks: List<Mark>,
  totals: Totals,
}

pub Row is fields.Fields

pub data Book { title: Text, columns: List<Column>, rows: List<Row> }

export query one(lecturer: Staff, id: Text) -> Book {
  book_of(database.state(), lecturer, access.everyone(lecturer), id)
}

pub fn book_of(db: State, lecturer: Staff, everyone: [Member], set_id: Str) -> Book {
  claim if succeeds {
    (every id: Text {
      result.columns.any(it => it.id == id) == db.is_in_set(id, set_id)
    }) and every row in result.rows { row.is_right(db, set_id, result.columns) }
  }

  claim if succeeds {
    result.rows.map(row => row.id)
        == everyone.filter(member => has_row(db, lecturer, member, set_id)).map(member => member.id)
      and every row in result.rows { result.shows(row, db, set_id) }
  }

  title = access.managed_set(db, lecturer, set_id).title
  columns = db.problems_in(set_id).map(id => {
    problem = access.managed_problem(db, lecturer, id)
    Column { id, title: problem.exercise.title, is_withdrawn: problem.is_withdrawn() }
  })

  listed = everyone.filter(member => has_row(db, lecturer, member, set_id))
  Book {
    title,
    rows: listed.map(member => row_for(db, lecturer, member, set_id, columns)),
    columns,
  }
}

// As on a class list, every current student has one, and so does anyone else who made an attempt.
pub fn has_row(db: State, lecturer: Staff, member: Member, set_id: Str) -> Bool {
  access.is_enrolled(member)
    or db.problems_in(set_id).any(id => access.attempt_by(db, lecturer, id, member.id) is not none)
}

fn row_for(db: State, lecturer: Staff, member: Member, set_id: Str, columns: [Column]) -> Row {
  proved require every column in columns {
    db.problems.row(column.id) is some(problem)
      and column.is_withdrawn == (problem.place is not none and not problem.is_published)
  }

  claim result.is_right(db, set_id, columns)
  claim result.id == member.id
  claim result.marks
    == columns.map(it => mark_of(db.saved_attempt(it.id, member.id), result.deadline))

  reader = access.for_lecturer(lecturer, member.id)
  deadline = db.deadline_of(reader, set_id) else panic("the set exists")
  scores = columns.map(it => Score(db.attempt_of(reader, it.id), deadline, it.is_withdrawn))
  Row {
    id: member.id,
    name: account.name_of(db, member.id),
    email: member.name,
    extension: db.extension_of(reader, set_id),
    deadline,
    marks: scores.map(score => score.mark),
    totals: Totals.of(scores),
  }
}

// Whether it has her deadline, the marks that she has earned in each column, and their totals.
spec fn Row.is_right(self, db: State, set_id: Str, columns: [Column]) -> Bool {
  db.saved_deadline(set_id, @id) == @deadline and any scores: List<Score> {
    scores.size == columns.size
      and @marks == scores.map(score => score.mark)
      and @totals.add_up(scores)
      and every i, score in scores {
        if db.is_valid() { score.is_earned(db, columns[i].id, @id, @deadline) }
      }
  }
}

// Whether it has the set's problems in order, and the row has the mark of her attempt at each.
pub spec fn Book.shows(self, row: Row, db: State, set_id: Str) -> Bool {
  ids = db.problems_in(set_id)
  @columns.size == ids.size and row.marks.size == ids.size and every at, id in ids {
    db.problems.row(id) is some(problem)
      and @columns[at].title == problem.exercise.title
      and @columns[at].is_withdrawn == not problem.is_published
      and row.marks[at] == mark_of(db.saved_attempt(id, row.id), row.deadline)
  }
}
