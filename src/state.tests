// These tests break each rule in `State.rules` on purpose. The mutations never do, so nothing else
// would notice if a rule were weakened or removed.

import ./algebra/matrix { matrix_of }

fn problem(title: Title, table: Str = "2 4 10; 3 5 13") -> Problem {
  Problem {
    exercise: Exercise { title, instructions: "", matrix: matrix_of(table) },
    is_published: true,
  }
}

fn sample_state() -> State {
  var sample = State {}
  sample.problems.insert("fresh", problem("Fresh"))
  sample
}

fn is_allowed(user_id: Str, role: Role, make_edit: fn(edit State)) -> Bool {
  before = sample_state()
  var after = copy before, tx = saved_state.fake_tx(user_id, Moment.epoch(), role.rank())
  make_edit(edit after)
  saved_state.run_rules(before, after, edit tx)
  tx.broken_rule is none
}

test "only a lecturer can set someone else's name" {
  expect is_allowed("ann", :student, db => db.names.put("ann", "Ann"))
  expect not is_allowed("bo", :student, db => db.names.put("ann", "Ann"))
  expect is_allowed("lee", :lecturer, db => db.names.put("ann", "Ann"))
}

test "only a lecturer can change the problems" {
  role = each(Role.student, Role.lecturer, Role.admin)
  another = problem("Another")
  may = role != :student
  expect is_allowed("lee", role, db => db.problems.put("new", another)) == may
  expect is_allowed("lee", role, db => db.problems.put("fresh", another)) == may
  expect is_allowed("lee", role, db => db.problems.remove("fresh")) == may
}
