// These tests break each rule in `State.rules` on purpose. The mutations never do, so nothing else
// would notice if a rule were weakened or removed.

import ./algebra/fraction { number }
import ./algebra/hints
import ./algebra/matrix { matrix_of }
import ./attempt { Action }

fn problem(title: Title, table: Str = "2 4 10; 3 5 13") -> Problem {
  Problem {
    exercise: Exercise { title, instructions: "", matrix: matrix_of(table) },
    is_published: true,
  }
}

fn fresh_attempt(owner: Str) -> Private<Attempt> {
  Private(owner, Attempt(matrix_of("2 4 10; 3 5 13"), Moment.epoch()))
}

// Adds an event to Ann's attempt, with none of the checks that a mutation makes.
fn force(edit db: State, action: Action, at: Moment = Moment.epoch()) {
  stored = db.attempts.get(("started", "ann")) else panic("she has started")
  current = stored.read(private_rows.read_as("ann")) else panic("it's hers")
  event = Event { at, action }
  db.attempts.put(("started", "ann"), Private("ann", current.after(event)))
  db.events.put(
    ("started", "ann", db.events.count_under(("started", "ann"))),
    Private("ann", event),
  )
}

// Ann has started one of the two problems, and swapped its rows.
fn sample_state() -> State {
  var sample = State {}
  sample.problems.insert("fresh", problem("Fresh"))
  sample.problems.insert("started", problem("Started"))
  sample.attempts.insert(("started", "ann"), fresh_attempt("ann"))
  force(edit sample, :moved(:swap(0, 1), matrix_of("3 5 13; 2 4 10")))
  sample
}

fn is_allowed(user_id: Str, role: Role, make_edit: fn(edit State)) -> Bool {
  is_allowed_from(sample_state(), user_id, role, make_edit)
}

fn is_allowed_from(before: State, user_id: Str, role: Role, make_edit: fn(edit State)) -> Bool {
  var after = copy before, tx = saved_state.fake_tx(user_id, Moment.epoch(), role.rank())
  make_edit(edit after)
  saved_state.run_rules(before, after, edit tx)
  tx.broken_rule is none
}

test "only a lecturer can set someone else's name" {
  expect is_allowed("ann", :student, db => db.names.put("ann", "Ann"))
  expect not is_allowed("bo", :student, db => db.names.put("ann", "Ann"))
  expect is_allowed("lee", :lecturer, db => db.names.put("ann", "Ann"))
}

test "only a lecturer can date an invitation" {
  role = each(Role.student, Role.lecturer)
  expect is_allowed("di", role, db => db.invited_at.put("di", Moment.epoch())) == (role != :student)
}

test "only a lecturer can change the problems" {
  role = each(Role.student, Role.lecturer, Role.admin)
  another = problem("Another")
  may = role != :student
  expect is_allowed("lee", role, db => db.problems.put("new", another)) == may
  expect is_allowed("lee", role, db => db.problems.put("fresh", another)) == may
  expect is_allowed("lee", role, db => db.problems.remove("fresh")) == may
}

test "a started problem can be hidden, but not changed or deleted" {
  hidden = Problem { ..problem("Started"), is_published: false }
  expect is_allowed("lee", :admin, db => db.problems.put("started", hidden))
  changed = each(problem("Renamed"), problem("Started", "2 4 10; 3 5 14"))
  expect not is_allowed("lee", :admin, db => db.problems.put("started", changed))
  expect not is_allowed("lee", :admin, db => db.problems.remove("started"))
}

test "only its student can change an attempt, and nobody can remove it" {
  expect is_allowed("bo", :student, db => db.attempts.put(("fresh", "bo"), fresh_attempt("bo")))
  (key, owner) = each(("bo", "cy"), ("cy", "bo"), ("cy", "cy"))
  expect not is_allowed("bo", :student, db => db.attempts.put(("fresh", key), fresh_attempt(owner)))
  expect not is_allowed(each("ann", "bo"), :student, db => db.attempts.remove(("started", "ann")))
}

test "a lecturer can't work on a problem" {
  expect not is_allowed(
    "lee",
    :lecturer,
    db => db.attempts.put(("fresh", "lee"), fresh_attempt("lee")),
  )
}

test "a student adds to her own record, and nobody rewrites it" {
  slip = Action.slipped(:swap(0, 1), matrix_of("1 1 1; 1 1 1"))
  row = Private("ann", Event { at: Moment.epoch(), action: slip })
  expect is_allowed("ann", :student, db => force(edit db, slip))
  expect not is_allowed("bo", :student, db => db.events.put(("started", "ann", 1), row))
  expect not is_allowed("ann", :student, db => db.events.put(("started", "ann", 0), row))
  expect not is_allowed("ann", :student, db => db.events.remove(("started", "ann", 0)))
}

test "an attempt changes only by a step that's right" {
  (action, is_sound) = each(
    (Action.moved(:scale(1, number("1/2")), matrix_of("3 5 13; 1 2 5")), true),
    (Action.moved(:scale(1, number("1/2")), matrix_of("3 5 13; 1 2 6")), false),
    (Action.moved(:scale(1, number("0")), matrix_of("3 5 13; 0 0 0")), false),
    (Action.undid(matrix_of("2 4 10; 3 5 13")), true),
    (Action.undid(matrix_of("1 0 1; 0 1 2")), false),
  )
  expect is_allowed("ann", :student, db => force(edit db, action)) == is_sound
}

test "a slip is recorded only for a valid move, and a table of its size that has a wrong cell" {
  (action, is_sound) = each(
    (Action.slipped(:swap(0, 1), matrix_of("2 4 10; 3 5 14")), true),
    (Action.slipped(:swap(0, 1), matrix_of("2 4 10; 3 5 13")), false),
    (Action.slipped(:swap(0, 0), matrix_of("2 4 10; 3 5 14")), false),
    (Action.slipped(:swap(0, 7), matrix_of("2 4 10; 3 5 14")), false),
    (Action.slipped(:swap(0, 1), matrix_of("2 4")), false),
  )
  expect is_allowed("ann", :student, db => force(edit db, action)) == is_sound
}

test "a recorded hint is the one for her table" {
  (table, is_sound) = each(("3 5 13; 2 4 10", true), ("2 4 10; 3 5 13", false))
  expect is_allowed("ann", :student, db => force(edit db, hint_for(table))) == is_sound
}

fn hint_for(table: Str) -> Action {
  :hinted(hints.next_hint(matrix_of(table)) else panic("it isn't simplified"))
}

test "the same hint or slip isn't recorded twice at a step" {
  action = each(hint_for("3 5 13; 2 4 10"), Action.slipped(:swap(0, 1), matrix_of("1 1 1; 1 1 1")))
  var before = sample_state()
  force(edit before, action)
  expect not is_allowed_from(before, "ann", :student, db => force(edit db, action))
  force(edit before, :moved(:scale(0, number("1")), matrix_of("3 5 13; 2 4 10")))
  expect is_allowed_from(before, "ann", :student, db => force(edit db, action))
}

test "a full record takes only a hint, or the move that it gives" {
  table = matrix_of("3 5 13; 2 4 10")
  var before = sample_state()
  for _ in 1..capacity.max_events { force(edit before, :moved(:scale(0, number("1")), table)) }
  (action, has_room) = each(
    (hint_for("3 5 13; 2 4 10"), true),
    (Action.moved(:scale(0, number("1/3")), matrix_of("1 5/3 13/3; 2 4 10")), true),
    (Action.slipped(:scale(0, number("1/3")), table), false),
    (Action.moved(:swap(0, 1), matrix_of("2 4 10; 3 5 13")), false),
    (Action.undid(table), false),
  )
  expect is_allowed_from(before, "ann", :student, db => force(edit db, action)) == has_room
}

test "there's no undo once every step is undone" {
  back = Action.undid(matrix_of("2 4 10; 3 5 13"))
  var before = sample_state()
  force(edit before, back)
  expect not is_allowed_from(before, "ann", :student, db => force(edit db, back))
}

test "a finished attempt never moves on" {
  steps = hints.follow_hints(matrix_of("3 5 13; 2 4 10"))
  var before = sample_state()
  for step in steps {
    action = Action.moved(step.move, step.matrix)
    expect is_allowed_from(before, "ann", :student, db => force(edit db, action))
    force(edit before, action)
  }

  late = each(
    Action.moved(:swap(0, 1), matrix_of("0 1 2; 1 0 1")),
    Action.slipped(:swap(0, 1), matrix_of("1 1 1; 1 1 1")),
    Action.undid(steps[steps.size - 2].matrix),
  )
  expect not is_allowed_from(before, "ann", :student, db => force(edit db, late))
}

test "an event is added only with the step that it records" {
  event = Event { at: Moment.epoch(), action: hint_for("3 5 13; 2 4 10") }
  (hers, his) = (Private("ann", copy event), Private("bo", copy event))
  expect not is_allowed("ann", :student, db => db.events.put(("started", "ann", 1), hers))
  expect not is_allowed("bo", :student, db => db.events.put(("started", "bo", 0), his))
  expect not is_allowed("bo", :student, db => {
    db.attempts.put(("started", "bo"), fresh_attempt("bo"))
    db.events.put(("started", "bo", 0), his)
  })

  stray = each(-1, 2, 9)
  expect not is_allowed("ann", :student, db => {
    force(edit db, event.action)
    db.events.put(("started", "ann", stray), hers)
  })
}

test "a step and a start are recorded at the time that they happen" {
  later = Moment.epoch() + 1m
  expect not is_allowed(
    "ann",
    :student,
    db => force(edit db, hint_for("3 5 13; 2 4 10"), at: later),
  )
  started_later = Private("bo", Attempt(matrix_of("2 4 10; 3 5 13"), later))
  expect not is_allowed("bo", :student, db => db.attempts.put(("fresh", "bo"), started_later))
}

test "only a published problem can be started" {
  var before = sample_state()
  before.problems.put("hidden", Problem { ..problem("Hidden"), is_published: false })
  id = each("fresh", "hidden", "missing")
  expect is_allowed_from(
    before,
    "bo",
    :student,
    db => db.attempts.put((id, "bo"), fresh_attempt("bo")),
  ) == (id == "fresh")
}

test "an attempt can't begin at the answer, or change with nothing recorded" {
  solved = Private("bo", Attempt(matrix_of("1 0 1; 0 1 2"), Moment.epoch()))
  expect not is_allowed("bo", :student, db => db.attempts.put(("fresh", "bo"), solved))
  expect not is_allowed(
    "ann",
    :student,
    db => db.attempts.put(("started", "ann"), fresh_attempt("ann")),
  )
}

test "a build doesn't start on an attempt that disagrees with its record" {
  expect State {}.has_valid_rows() and sample_state().has_valid_rows()
  var db = sample_state()
  var hers = db.attempt_of(private_rows.read_as("ann"), "started") else panic("she has started")
  match each(0..6) {
    0 => hers.matrix = matrix_of("1 0 1; 0 1 2")
    1 => hers.tally.moves += 1
    2 => hers.tally.slips += 1
    3 => hers.tally.hints += 1
    4 => hers.tally.undos += 1
    else => hers.last_at += 1m
  }

  db.attempts.put(("started", "ann"), Private("ann", hers))
  expect not db.has_valid_rows()
}

test "a build doesn't start on an event that belongs to no record" {
  (student_id, owner, number) =
    each(("bo", "bo", 0), ("ann", "bo", 1), ("ann", "ann", 2), ("ann", "ann", -1))
  event = Event { at: Moment.epoch(), action: hint_for("3 5 13; 2 4 10") }
  var db = sample_state()
  db.events.put(("started", student_id, number), Private(owner, event))
  expect not db.has_valid_rows()
}

// ## Homework sets
// Times are in minutes from now.

fn minute(count: Int) -> Minute { Moment.epoch() + 1m * count }

fn homework(opens: Int, due: Int) -> HomeworkSet {
  HomeworkSet { title: "Week", opens: minute(opens), due: minute(due) }
}

fn place(edit db: State, id: Str, set_id: Text?, is_published: Bool = true) {
  found = db.problems.get(id) else panic("it's in the sample")
  place = set_id.map(it => Place { set_id: it, position: 0 })
  db.problems.put(id, Problem { ..found, is_published, place })
}

// Each of the two problems is in a set that has its id, and that was due ten minutes ago.
fn state_with_sets() -> State {
  var sample = sample_state()
  for id in ["fresh", "started"] {
    sample.sets.insert(id, homework(-60, -10))
    place(edit sample, id, id)
  }

  sample
}

fn lecturer_may(before: State, make_edit: fn(edit State)) -> Bool {
  is_allowed_from(before, "lee", :lecturer, make_edit)
}

fn extend(edit db: State, until: Int) {
  db.extensions.put(("started", "ann"), Private("ann", minute(until)))
}

test "only a lecturer can change a set or an extension" {
  role = each(Role.student, Role.lecturer)
  (before, may) = (state_with_sets(), role != :student)
  expect is_allowed_from(before, "ann", role, db => db.sets.put("fresh", homework(-60, 5))) == may
  expect is_allowed_from(before, "ann", role, db => extend(edit db, 5)) == may
}

test "only a lecturer can replace or remove a set's latest sending" {
  (user_id, role) = each(("lee", Role.lecturer), ("", Role.student), ("ann", Role.student))
  key: (Text, Text) = ("fresh", "ann")
  is_lecturer = role is :lecturer
  var before = state_with_sets()
  before.deliveries.put(key, Delivery { sending_id: "latest", fate: :waiting })
  (gone, other) =
    (Delivery { sending_id: "latest", fate: :sent }, Delivery { sending_id: "other", fate: :sent })
  expect is_allowed_from(before, user_id, role, db => db.deliveries.put(key, gone))
    == (user_id != "ann")
  expect is_allowed_from(before, user_id, role, db => db.deliveries.put(key, other)) == is_lecturer
  expect is_allowed_from(before, user_id, role, db => db.deliveries.remove(key)) == is_lecturer
}

test "a job can add a delivery only for a reminder from before sendings were recorded" {
  (user_id, sending_id) = (each("", "ann"), each(unrecorded_sending, "latest"))
  row = Delivery { sending_id, fate: :waiting }
  expect is_allowed(user_id, :student, db => db.deliveries.put(("fresh", "ann"), row))
    == (user_id == "" and sending_id == unrecorded_sending)
}

test "a started problem isn't put in a set or taken out of one" {
  id = each("fresh", "started")
  var before = each(sample_state(), state_with_sets())
  before.sets.put("other", homework(-60, 60))
  expect lecturer_may(before, db => place(edit db, id, "other")) == (id == "fresh")
  expect lecturer_may(state_with_sets(), db => place(edit db, id, none, false)) == (id == "fresh")
}

test "a problem that leaves its set is hidden" {
  expect not lecturer_may(state_with_sets(), db => place(edit db, "fresh", none, true))
}

test "a started set keeps its opening time, and isn't deleted" {
  (id, opens) = (each("fresh", "started"), each(-61, -59))
  before = state_with_sets()
  expect lecturer_may(before, db => db.sets.put(id, homework(opens, -10))) == (id == "fresh")
  expect lecturer_may(before, db => {
    place(edit db, id, none, false)
    db.sets.remove(id)
  }) == (id == "fresh")
}

test "a problem's set exists, and has at most 20" {
  expect not lecturer_may(sample_state(), db => place(edit db, "fresh", "missing"))
  expect not lecturer_may(state_with_sets(), db => db.sets.remove("fresh"))
  more = each(19, 20)
  expect lecturer_may(state_with_sets(), db => {
    for number in 0..more {
      db.problems.put("new {number}", problem("New"))
      place(edit db, "new {number}", "fresh")
    }
  }) == (more == 19)
}

test "a due time isn't moved earlier to a time that has passed" {
  (from, to, is_fair) = each((-10, -11, false), (-10, -9, true), (9, -1, false), (9, 0, true))
  var before = state_with_sets()
  before.sets.put("started", homework(-60, from))
  expect lecturer_may(before, db => db.sets.put("started", homework(-60, to))) == is_fair
}

test "nor is a deadline, by changing or removing an extension" {
  (from, to, is_fair) = each((-5, -6, false), (-5, -4, true), (9, -1, false), (9, 0, true))
  var before = state_with_sets()
  extend(edit before, from)
  expect lecturer_may(before, db => extend(edit db, to)) == is_fair
  expect not lecturer_may(before, db => db.extensions.remove(("started", "ann")))
  before.sets.put("started", homework(-60, from))
  expect lecturer_may(before, db => db.extensions.remove(("started", "ann")))
}

test "a problem can't be started until its set opens" {
  opens = each(-1, 0, 1)
  var before = state_with_sets()
  before.sets.put("fresh", homework(opens, 60))
  expect is_allowed_from(
    before,
    "bo",
    :student,
    db => db.attempts.put(("fresh", "bo"), fresh_attempt("bo")),
  ) == (opens <= 0)
}
