// These tests break each rule in `State.rules` on purpose. The mutations never do, so nothing else
// would notice if a rule were weakened or removed.

import ./algebra/fraction { number }
import ./algebra/matrix { matrix_of }
import ./attempt { Action }

fn problem(title: Title, table: Str = "2 4 10; 3 5 13") -> Problem {
  Problem {
    exercise: Exercise { title, instructions: "", matrix: matrix_of(table) },
    is_published: true,
  }
}

fn fresh_attempt(owner: Str) -> Private<Attempt> {
  Private(owner, Attempt(matrix_of("2 4 10; 3 5 13"), Moment.epoch()))
}

// Adds an event to Ann's attempt, with none of the checks that a mutation makes.
fn force(edit db: State, action: Action) {
  stored = db.attempts.get(("started", "ann")) else panic("she has started")
  current = stored.read(private_rows.read_as("ann")) else panic("it's hers")
  event = Event { at: Moment.epoch(), action }
  db.attempts.put(("started", "ann"), Private("ann", current.after(event)))
  db.events.put(("started", "ann", current.event_count()), Private("ann", event))
}

// Ann has started one of the two problems, and swapped its rows.
fn sample_state() -> State {
  var sample = State {}
  sample.problems.insert("fresh", problem("Fresh"))
  sample.problems.insert("started", problem("Started"))
  sample.attempts.insert(("started", "ann"), fresh_attempt("ann"))
  force(edit sample, :moved(:swap(0, 1), matrix_of("3 5 13; 2 4 10")))
  sample
}

fn is_allowed(user_id: Str, role: Role, make_edit: fn(edit State)) -> Bool {
  before = sample_state()
  var after = copy before, tx = saved_state.fake_tx(user_id, Moment.epoch(), role.rank())
  make_edit(edit after)
  saved_state.run_rules(before, after, edit tx)
  tx.broken_rule is none
}

test "only a lecturer can set someone else's name" {
  expect is_allowed("ann", :student, db => db.names.put("ann", "Ann"))
  expect not is_allowed("bo", :student, db => db.names.put("ann", "Ann"))
  expect is_allowed("lee", :lecturer, db => db.names.put("ann", "Ann"))
}

test "only a lecturer can change the problems" {
  role = each(Role.student, Role.lecturer, Role.admin)
  another = problem("Another")
  may = role != :student
  expect is_allowed("lee", role, db => db.problems.put("new", another)) == may
  expect is_allowed("lee", role, db => db.problems.put("fresh", another)) == may
  expect is_allowed("lee", role, db => db.problems.remove("fresh")) == may
}

test "a started problem can be hidden, but not changed or deleted" {
  hidden = Problem { ..problem("Started"), is_published: false }
  expect is_allowed("lee", :admin, db => db.problems.put("started", hidden))
  changed = each(problem("Renamed"), problem("Started", "2 4 10; 3 5 14"))
  expect not is_allowed("lee", :admin, db => db.problems.put("started", changed))
  expect not is_allowed("lee", :admin, db => db.problems.remove("started"))
}

test "only its student can change an attempt, and nobody can remove it" {
  expect is_allowed("bo", :student, db => db.attempts.put(("fresh", "bo"), fresh_attempt("bo")))
  (key, owner) = each(("bo", "cy"), ("cy", "bo"), ("cy", "cy"))
  expect not is_allowed("bo", :student, db => db.attempts.put(("fresh", key), fresh_attempt(owner)))
  expect not is_allowed(each("ann", "bo"), :student, db => db.attempts.remove(("started", "ann")))
}

test "a lecturer can't work on a problem" {
  expect not is_allowed(
    "lee",
    :lecturer,
    db => db.attempts.put(("fresh", "lee"), fresh_attempt("lee")),
  )
}

test "a student adds to her own record, and nobody rewrites it" {
  slip = Action.slipped(:swap(0, 1), matrix_of("1 1 1; 1 1 1"))
  row = Private("ann", Event { at: Moment.epoch(), action: slip })
  expect is_allowed("ann", :student, db => force(edit db, slip))
  expect not is_allowed("bo", :student, db => db.events.put(("started", "ann", 1), row))
  expect not is_allowed("ann", :student, db => db.events.put(("started", "ann", 0), row))
  expect not is_allowed("ann", :student, db => db.events.remove(("started", "ann", 0)))
}

test "an attempt changes only by a step that's right" {
  (action, is_sound) = each(
    (Action.moved(:scale(1, number("1/2")), matrix_of("3 5 13; 1 2 5")), true),
    (Action.moved(:scale(1, number("1/2")), matrix_of("3 5 13; 1 2 6")), false),
    (Action.moved(:scale(1, number("0")), matrix_of("3 5 13; 0 0 0")), false),
    (Action.undid(matrix_of("2 4 10; 3 5 13")), true),
    (Action.undid(matrix_of("1 0 1; 0 1 2")), false),
  )
  expect is_allowed("ann", :student, db => force(edit db, action)) == is_sound
}

test "an attempt can't begin at the answer, or change with nothing recorded" {
  solved = Private("bo", Attempt(matrix_of("1 0 1; 0 1 2"), Moment.epoch()))
  expect not is_allowed("bo", :student, db => db.attempts.put(("fresh", "bo"), solved))
  expect not is_allowed(
    "ann",
    :student,
    db => db.attempts.put(("started", "ann"), fresh_attempt("ann")),
  )
}
