// How lecturers write, publish and delete problems.
import calls { Edit, Seen }
import server/backend { Staff, Tx }
import ../share/equations { Grid }
import ./access
import ./algebra/hints
import ./algebra/matrix { Matrix }
import ./algebra/solution { Solution }
import ./state { Exercise, Problem, State }
import ./typed

// A problem as it's written and shown.
pub data Wording { title: state.Title, instructions: state.Instructions, rows: Grid }

pub fn Wording.new(exercise: Exercise) -> Wording {
  Wording {
    title: exercise.title,
    instructions: exercise.instructions,
    rows: exercise.matrix.texts(),
  }
}

// What publishing or hiding it does depends on its set, so a lecturer decides on that too.
pub data ManagedProblem {
  key id: Text,
  wording: Wording,
  is_published: Bool,
  is_started: Bool,
  set: ItsSet?,
}

pub data ItsSet { id: Text, title: Text, opens: Moment }

pub fn ItsSet.of(db: State, problem: Problem) -> ItsSet? {
  id = try problem.set_id()
  set = try db.sets.get(id)
  ItsSet { id, title: set.title, opens: set.opens }
}

fn ManagedProblem.new(db: State, id: Str, problem: Problem) -> ManagedProblem {
  ManagedProblem {
    id,
    wording: Wording(problem.exercise),
    is_published: problem.is_published,
    is_started: db.is_started(id),
    set: ItsSet.of(db, problem),
  }
}

export query one(lecturer: Staff, db: State, id: Text) -> ManagedProblem {
  ManagedProblem(db, id, access.managed_problem(db, lecturer, id))
}

// What a lecturer is told about a table while they type it.
pub type Preview = solved(rows: Grid, solution: Solution, hinted_moves: Int) | refused(reason: Text)

export query preview(_: Staff, rows: Grid) -> Preview {
  matrix = system(rows) catch refusal { return :refused(refusal.message) }
  :solved(matrix.texts(), solution.solve(matrix), hints.follow_hints(matrix).size)
}

// A new problem is hidden, so that nobody can start it before it has been checked.
export mutation add(_: Staff, edit db: State, edit tx: Tx, wording: Wording) -> Text {
  id = tx.new_id()
  db.problems.insert(id, Problem { exercise: exercise_from(wording) })
  id
}

export mutation update(
  lecturer: Staff,
  edit db: State,
  id: Text,
  change: Edit<Wording>,
) -> Wording {
  problem = access.unstarted_problem(db, lecturer, id)
  exercise = exercise_from(change.over(Wording(problem.exercise)))
  db.problems.put(id, Problem { ..problem, exercise })
  Wording(exercise)
}

export mutation set_published(
  lecturer: Staff,
  edit db: State,
  seen: Seen<ManagedProblem>,
  is_published: Bool,
) {
  id = seen.value.id
  problem = access.managed_problem(db, lecturer, id)
  seen.check_unchanged(ManagedProblem(db, id, problem))
  db.problems.put(id, Problem { ..problem, is_published })
}

// This is the way to correct a problem that has been started. Returns the copy's id.
export mutation duplicate(lecturer: Staff, edit db: State, edit tx: Tx, id: Text) -> Text {
  copy_id = tx.new_id()
  db.problems.insert(copy_id, Problem {
    exercise: access.managed_problem(db, lecturer, id).exercise,
    place: none,
  })

  copy_id
}

export mutation delete(lecturer: Staff, edit db: State, seen: Seen<ManagedProblem>) {
  id = seen.value.id
  seen.check_unchanged(ManagedProblem(db, id, access.unstarted_problem(db, lecturer, id)))
  db.problems.remove(id)
}

fn exercise_from(wording: Wording) -> Exercise {
  Exercise {
    title: wording.title,
    instructions: wording.instructions,
    matrix: system(wording.rows),
  }
}

// Students work these by hand.
const max_problem_digits = 6

fn system(rows: Grid) -> Matrix {
  matrix = typed.table(rows)
  if matrix.has_number_over(max_problem_digits) {
    fail calls.invalid("Keep each numerator and denominator to {max_problem_digits} digits.")
  }

  if hints.is_simplified(matrix) {
    fail calls.invalid("That table is already fully simplified, so there'd be nothing to do.")
  }

  matrix
}
