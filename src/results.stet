// What lecturers see of their students' work.
import fields
import server/backend { Staff }
import server/members { Member }
import ./access
import ./account
import ./algebra/hints
import ./algebra/solution { Solution }
import ./attempt { Event }
import ./authoring { ItsSet }
import ./coaching { ShownStep }
import ./state { database, State }
import ./status { Status }

pub data ProblemSummary {
  id: Text,
  title: Text,
  equations: Int,
  unknowns: Int,
  is_published: Bool,
  is_withdrawn: Bool,
  set_title: Text?,
  started: Int,
  finished: Int,
  students: Int,
}

pub ProblemSummary is fields.Fields

// Oldest first.
export query overview(lecturer: Staff) -> List<ProblemSummary> {
  (db, everyone) = (database.state(), access.everyone(lecturer))
  access.managed_problems(db, lecturer).map(((id, problem)) => {
    lines = class_list(db, lecturer, everyone, id)
    ProblemSummary {
      id,
      title: problem.exercise.title,
      equations: problem.exercise.matrix.height(),
      unknowns: problem.exercise.matrix.width() - 1,
      is_published: problem.is_published,
      is_withdrawn: problem.is_withdrawn(),
      set_title: ItsSet.of(db, problem)?.title,
      started: lines.count(line => line.status != :not_started),
      finished: lines.count(line => line.status == :finished),
      students: lines.size,
    }
  })
}

// Two students may have the same name, so this has their address too. For one who has finished,
// `last_at` is when she did.
pub data StudentLine {
  id: Text,
  name: Text,
  email: Text,
  status: Status,
  moves: Int?,
  slips: Int?,
  hints: Int?,
  last_at: Moment?,
}

pub StudentLine is fields.Fields

// `model` is the route that the hints take from the start.
pub data Report { students: List<StudentLine>, solution: Solution, model: List<ShownStep> }

export query report(lecturer: Staff, id: Text) -> Report {
  db = database.state()
  matrix = access.managed_problem(db, lecturer, id).exercise.matrix
  Report {
    students: class_list(db, lecturer, access.everyone(lecturer), id),
    solution: solution.solve(matrix),
    model: hints.follow_hints(matrix).map(step => ShownStep(step)),
  }
}

fn class_list(
  db: State,
  lecturer: Staff,
  everyone: [Member],
  problem_id: Str,
) -> List<StudentLine> {
  everyone.filter_map(member => line_for(db, lecturer, member, problem_id))
}

// Every current student has one, and so does anyone else who made an attempt while they were one.
fn line_for(db: State, lecturer: Staff, member: Member, problem_id: Str) -> StudentLine? {
  claim if db.saved_attempt(problem_id, member.id) is none {
    result is none or result?.status == :not_started
  } else {
    result is some(line)
      and line.id == member.id
      and if db.is_valid() { agrees_with_record(line, db, problem_id) }
  }

  prove if db.is_valid() { db.is_valid_at(problem_id, member.id) }
  found = access.attempt_by(db, lecturer, problem_id, member.id)
  if found is none and not access.is_enrolled(member) { return none }
  StudentLine {
    id: member.id,
    name: account.name_of(db, member.id),
    email: member.name,
    status: Status.of(found),
    moves: found?.tally.moves,
    slips: found?.tally.slips,
    hints: found?.tally.hints,
    last_at: found?.last_at,
  }
}

// Whether the line has her record's counts, and says that she has finished just when its last table
// is fully simplified.
spec fn agrees_with_record(line: StudentLine, db: State, problem_id: Str) -> Bool {
  db.problems.row(problem_id) is some(problem) and every events: List<Event> {
    if db.has_record(problem_id, line.id, events) {
      table = attempt.table_after(problem.exercise.matrix, events)
      line.moves == events.count(it => it.action is :moved(_, _))
        and line.slips == events.count(it => it.action is :slipped(_, _))
        and line.hints == events.count(it => it.action is :hinted(_))
        and line.status
          == if hints.is_simplified_before(table, table.width()) {
            Status.finished
          } else {
            Status.working
          }
    }
  }
}
