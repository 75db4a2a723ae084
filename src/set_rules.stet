// What the store asks of a change to the homework sets. The mutations make their own tests, so that
// a mistake in one of those can't also excuse itself.
part of state

fn guard_sets(before: State, after: State, edit tx: saved_state.Tx) {
  State { problems, sets, extensions, .. } = after
  (is_lecturer, now) = (tx.role >= Role.lecturer.rank(), tx.now)

  only_lecturers = sets.all_changes(before.sets, (_, _, _) => is_lecturer)
    and extensions.all_changes(before.extensions, (_, _, _) => is_lecturer)
  tx.guard_rule("only a lecturer can change a set or an extension", only_lecturers)

  stay_put = problems.all_changes(before.problems, (id, old_problem, new_problem) => {
    not after.is_started(id) or new_problem?.set_id() == old_problem?.set_id()
  })

  tx.guard_rule("a started problem isn't put in a set or taken out of one", stay_put)

  leave_hidden = problems.all_changes(before.problems, (_, old_problem, new_problem) => {
    old_problem?.place is none
      or new_problem?.place is not none
      or new_problem?.is_published != true
  })

  tx.guard_rule("a problem that leaves its set is hidden", leave_hidden)

  openings_stay = sets.all_changes(before.sets, (id, old_set, new_set) => {
    new_set?.opens == old_set?.opens or not before.is_set_started(id)
  })

  tx.guard_rule("a started set keeps its opening time, and isn't deleted", openings_stay)

  due_times_hold = sets.all_changes(before.sets, (_, old_set, new_set) => {
    is_fair_move(old_set?.due, new_set?.due, now)
  })

  deadlines_hold = extensions.all_changes(before.extensions, ((set_id, student_id), _, _) => {
    reader = private_rows.read_as(student_id)
    is_fair_move(before.deadline_of(reader, set_id), after.deadline_of(reader, set_id), now)
  })

  tx.guard_rule(
    "no deadline is moved earlier to a time that has passed",
    due_times_hold and deadlines_hold,
  )

  // That's enough unless the clock has been set back, which no mutation tests for.
  marks_hold = sets.all_changes(before.sets, (id, _, _) => stays_on_time(before, after, id))
    and extensions.all_changes(
      before.extensions,
      ((id, _), _, _) => stays_on_time(before, after, id),
    )
  tx.guard_rule(
    "work that's on time never becomes late",
    marks_hold,
    message: "That would make work Late that's now On time.",
  )
}

fn stays_on_time(before: State, after: State, set_id: Str) -> Bool {
  after.problems_in(set_id).all(problem_id => {
    after.attempts.all().under(problem_id).keys().all(((_, student_id)) => {
      reader = private_rows.read_as(student_id)
      (previous, next) = (before.deadline_of(reader, set_id), after.deadline_of(reader, set_id))
      (some(from), some(to)) = (previous, next) else return true
      work = after.attempt_of(reader, problem_id)
      Mark.of(work, from) is not :on_time or Mark.of(work, to) is :on_time
    })
  })
}

// There's no deadline before a set is made, or after it's deleted.
fn is_fair_move(from: Moment?, to: Moment?, now: Moment) -> Bool {
  (some(previous), some(next)) = (from, to) else return true
  next >= previous or next >= now
}

fn guard_places(before: State, after: State, edit checks: saved_state.Checks) {
  State { problems, sets, .. } = after
  have_places = problems.all_new_values(
    before.problems,
    problem => problem.set_id(),
    found => {
      set_id = found else return true
      sets.has(set_id) and problems.count_by(it => it.in_set, set_id) <= max_set_problems
    },
  )

  checks.guard_rule("a problem's set exists, and has room for it", have_places)
  none_left = sets.all_changes(before.sets, (id, _, new_set) => {
    new_set is not none or problems.count_by(it => it.in_set, id) == 0
  })

  checks.guard_rule("a deleted set leaves no problem in it", none_left)
}
