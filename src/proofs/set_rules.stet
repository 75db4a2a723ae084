// Why work stays on time. A lecturer's change leaves a started problem in its set, and moves no
// deadline earlier than the present.
part of state

pub spec fn keeps_started_sets(before: State, after: State) -> Bool {
  every id: Text {
    if before.attempts.count_in(:under(id)) > 0 and before.problems.row(id)?.place is some(place) {
      after.is_in_set(id, place.set_id)
        and (before.sets.row(place.set_id) is none or after.sets.row(place.set_id) is not none)
    }
  }
}

pub spec fn keeps_deadlines(before: State, after: State, now: Moment) -> Bool {
  every set_id: Text {
    every student_id: Text {
      if before.saved_deadline(set_id, student_id) is some(previous)
          and after.saved_deadline(set_id, student_id) is some(next) {
        next >= previous or next >= now
      }
    }
  }
}

proof fn fair_changes_keep_work_on_time(before: State, after: State, now: Moment) {
  spec is_fair = identical(after.attempts, before.attempts)
    and keeps_started_sets(before, after)
    and keeps_deadlines(before, after, now)
  claim if is_fair { keeps_work_on_time(before, after, now) }

  if is_fair {
    prove every problem_id: Text {
      every student_id: Text {
        if before.is_on_time(problem_id, student_id, now) {
          after.is_on_time(problem_id, student_id, now)
        }
      }
    } by {
      if before.is_on_time(problem_id, student_id, now) {
        prove before.attempts.count_in(:under(problem_id)) > 0
      }
    }
  }
}
