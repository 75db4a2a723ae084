// Why every attempt goes on agreeing with its record. A change either leaves one alone, or adds an
// event and counts it.
part of state

spec fn is_left_alone(before: State, after: State, problem_id: Str, student_id: Str) -> Bool {
  key = (problem_id, student_id)
  identical(after.attempts.row(key), before.attempts.row(key))
    and (every number: Int {
      identical(
        after.events.row((problem_id, student_id, number)),
        before.events.row((problem_id, student_id, number)),
      )
    })
    and if before.attempts.row(key) is not none
        and before.problems.row(problem_id) is some(problem) {
          after.problems.row(problem_id)?.exercise.matrix == problem.exercise.matrix
        }
}

spec fn changes_soundly(before: State, after: State) -> Bool {
  every problem_id: Text {
    every student_id: Text {
      is_left_alone(before, after, problem_id, student_id)
        or (after.is_summed_up(problem_id, student_id)
          and if before.has_no_gaps(problem_id, student_id) {
            after.has_no_gaps(problem_id, student_id)
          })
    }
  }
}

proof fn untouched_attempt_stays_valid(
  before: State,
  after: State,
  problem_id: Str,
  student_id: Str,
) {
  require before.is_valid_at(problem_id, student_id),
    is_left_alone(before, after, problem_id, student_id)
  claim after.is_valid_at(problem_id, student_id)
}

proof fn sound_changes_stay_valid(before: State, after: State) {
  claim if before.is_valid() and changes_soundly(before, after) { after.is_valid() }

  if before.is_valid() and changes_soundly(before, after) {
    prove every problem_id: Text {
      every student_id: Text { after.is_valid_at(problem_id, student_id) }
    } by {
      if is_left_alone(before, after, problem_id, student_id) {
        untouched_attempt_stays_valid(before, after, problem_id, student_id)
      }
    }
  }
}

pub proof fn start_stays_valid(
  before: State,
  after: State,
  problem_id: Str,
  student_id: Str,
  now: Moment,
) {
  require after.problems.row(problem_id) is some(problem)
    and after.saved_attempt(problem_id, student_id) == Attempt(problem.exercise.matrix, now)
  require before.attempts.row((problem_id, student_id)) is none
  require after.attempts.differs_only_at(before.attempts, (problem_id, student_id))
  require identical(after.events, before.events), identical(after.problems, before.problems)
  claim if before.is_valid() { after.is_valid() }

  if before.is_valid() {
    // There's no event without an attempt, so her record is empty.
    prove before.is_valid_at(problem_id, student_id)
    prove before.is_in_sequence(problem_id, student_id, 0)
    prove after.saved_event(problem_id, student_id, 0) is none
    prove every events: List<Event> {
      if after.has_record(problem_id, student_id, events) { events.size == 0 }
    }

    prove after.is_summed_up(problem_id, student_id) and changes_soundly(before, after)
    sound_changes_stay_valid(before, after)
  }
}

pub proof fn step_stays_valid(
  before: State,
  after: State,
  problem_id: Str,
  student_id: Str,
  now: Moment,
  earlier: List<Event>,
) {
  require is_step(before, after, problem_id, student_id, now, earlier)
  require after.adds_just_one_event(before, problem_id, student_id, earlier.size)
  claim if before.is_valid() { after.is_valid() }

  if before.is_valid() and after.saved_event(problem_id, student_id, earlier.size) is some(event) {
    prove before.is_valid_at(problem_id, student_id)
    prove after.has_no_gaps(problem_id, student_id)
    prove after.has_record(problem_id, student_id, earlier + [event])
    prove every events: List<Event> {
      if after.has_record(problem_id, student_id, events) { events == earlier + [event] }
    }

    // Her attempt is summed up afresh, and every other is left alone.
    prove after.is_summed_up(problem_id, student_id) and changes_soundly(before, after)
    sound_changes_stay_valid(before, after)
  }
}
