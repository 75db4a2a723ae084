// What the store asks of a change to the homework sets, their extensions and the problems' places.
part of state

fn set_rules(before: State, after: State, edit tx: Tx) {
  kept_setters = tx.keeps_rule(
    "only a lecturer can change a set or an extension",
    may_change_sets(before, after, tx),
  )
  proved require kept_setters

  kept_places = tx.keeps_rule(
    "a started problem isn't put in a set or taken out of one",
    started_stay_put(before, after),
  )
  proved require kept_places

  kept_hidden =
    tx.keeps_rule("a problem that leaves its set is hidden", leavers_are_hidden(before, after))
  proved require kept_hidden

  kept_openings = tx.keeps_rule(
    "a started set keeps its opening time, and isn't deleted",
    started_sets_stay(before, after),
  )
  proved require kept_openings

  kept_deadlines = tx.keeps_rule(
    "no deadline is moved earlier to a time that has passed",
    deadlines_move_fairly(before, after, tx.now),
  )
  proved require kept_deadlines
}

fn may_change_sets(before: State, after: State, tx: Tx) -> Bool {
  after.sets.all_changes(before.sets, (_, _, _) => is_by_lecturer(tx))
    and after.extensions.all_changes(before.extensions, (_, _, _) => is_by_lecturer(tx))
}

fn started_stay_put(before: State, after: State) -> Bool {
  after.problems.all_changes(before.problems, (id, old_problem, new_problem) => {
    not before.is_started(id) or new_problem?.set_id() == old_problem?.set_id()
  })
}

fn leavers_are_hidden(before: State, after: State) -> Bool {
  after.problems.all_changes(before.problems, (_, old_problem, new_problem) => {
    problem = new_problem else return true
    old_problem?.place is none or problem.place is not none or not problem.is_published
  })
}

fn started_sets_stay(before: State, after: State) -> Bool {
  after.sets.all_changes(before.sets, (id, old_set, new_set) => {
    previous = old_set else return true
    new_set?.opens == previous.opens or not before.is_set_started(id)
  })
}

fn deadlines_move_fairly(before: State, after: State, now: Moment) -> Bool {
  due_times_do = after.sets.all_changes(before.sets, (_, old_set, new_set) => {
    is_fair_move(old_set?.due, new_set?.due, now)
  })

  due_times_do and after.extensions.all_changes(before.extensions, ((set_id, student_id), _, _) => {
    reader = private_rows.read_as(student_id)
    is_fair_move(before.deadline_of(reader, set_id), after.deadline_of(reader, set_id), now)
  })
}

// There's no deadline before a set is made, or after it's deleted.
fn is_fair_move(from: Moment?, to: Moment?, now: Moment) -> Bool {
  (some(previous), some(next)) = (from, to) else return true
  next >= previous or next >= now
}

// The harm that those rules are for. It leaves out only work that's dated after the present, which
// means that the clock has been set back.
spec fn keeps_work_on_time(before: State, after: State, now: Moment) -> Bool {
  opaque

  every problem_id: Text {
    every student_id: Text {
      if before.is_on_time(problem_id, student_id, now) {
        after.is_on_time(problem_id, student_id, now) and identical(after.attempts, before.attempts)
      }
    }
  }
}

// Whether her last step was in time, which makes her work On time if that step finished it.
spec fn State.is_on_time(self, problem_id: Str, student_id: Str, now: Moment) -> Bool {
  @saved_attempt(problem_id, student_id) is some(work)
    and work.last_at <= now
    and @problems.row(problem_id)?.place is some(place)
    and @saved_deadline(place.set_id, student_id) is some(deadline)
    and work.last_at.seconds() <= deadline.seconds()
}

// This covers that case too, by marking the work again.
fn marks_hold(before: State, after: State) -> Bool {
  after.sets.all_changes(before.sets, (id, _, _) => stays_on_time(before, after, id))
    and after.extensions.all_changes(before.extensions, ((id, _), _, _) => {
      stays_on_time(before, after, id)
    })
}

fn stays_on_time(before: State, after: State, set_id: Str) -> Bool {
  after.problems_in(set_id).all(problem_id => {
    after.attempts.all().under(problem_id).keys().all(((_, student_id)) => {
      reader = private_rows.read_as(student_id)
      (previous, next) = (before.deadline_of(reader, set_id), after.deadline_of(reader, set_id))
      (some(from), some(to)) = (previous, next) else return true
      work = after.attempt_of(reader, problem_id)
      mark_of(work, from) is not :on_time or mark_of(work, to) is :on_time
    })
  })
}

// These are true of the rows themselves, so a new build checks them when it starts too.
fn place_invariants(before: State, after: State, edit checks: Checks) {
  State { problems, sets, .. } = after
  have_places = problems.all_new_values(
    before.problems,
    problem => problem.set_id(),
    found => {
      set_id = found else return true
      sets.has(set_id) and problems.count_by(it => it.in_set, set_id) <= max_set_problems
    },
  )

  checks.guard_rule("a problem's set exists, and has room for it", have_places)
  none_left = sets.all_changes(before.sets, (id, _, new_set) => {
    new_set is not none or problems.count_by(it => it.in_set, id) == 0
  })

  checks.guard_rule("a deleted set leaves no problem in it", none_left)
}
