// What the store asks of a change to the attempts and their records. src/record.stet says which
// actions could happen next, and src/capacity.stet which have room.
part of state

fn record_rules(before: State, after: State, edit tx: Tx) {
  kept_owners = tx.keeps_rule(
    "only its student can change an attempt, and nobody can remove it",
    changes_own_attempts(before, after, tx),
  )
  proved require kept_owners

  kept_students = tx.keeps_rule("a lecturer can't work on a problem", may_work(before, after, tx))
  proved require kept_students

  kept_record = tx.keeps_rule(
    "a student adds to her own record, and nobody rewrites it",
    adds_to_own_record(before, after, tx),
  )
  proved require kept_record

  kept_steps = tx.keeps_rule(
    "an attempt changes only by a step that's right, and is recorded",
    attempts_follow_records(before, after, tx.now),
  )
  proved require kept_steps

  // With the rule above, this makes each new event the one that was checked.
  kept_events = tx.keeps_rule(
    "an event is added only with the step that it records",
    events_come_with_steps(before, after),
  )
  proved require kept_events
}

fn changes_own_attempts(before: State, after: State, tx: Tx) -> Bool {
  after.attempts.all_changes(before.attempts, ((_, student_id), _, new_attempt) => {
    student_id == tx.user_id and new_attempt?.owner == student_id
  })
}

fn may_work(before: State, after: State, tx: Tx) -> Bool {
  after.attempts.all_changes(before.attempts, (_, _, _) => not is_by_lecturer(tx))
}

fn adds_to_own_record(before: State, after: State, tx: Tx) -> Bool {
  after.events.all_changes(before.events, ((_, student_id, _), old_event, new_event) => {
    old_event is none and student_id == tx.user_id and new_event?.owner == student_id
  })
}

fn attempts_follow_records(before: State, after: State, now: Moment) -> Bool {
  after.attempts.all_changes(before.attempts, ((problem_id, student_id), _, _) => {
    follows_record(before, after, private_rows.read_as(student_id), problem_id, now)
  })
}

fn events_come_with_steps(before: State, after: State) -> Bool {
  after.events.all_changes(before.events, ((problem_id, student_id, number), _, _) => {
    key = (problem_id, student_id)
    (number == 0 or (number > 0 and before.events.has((problem_id, student_id, number - 1))))
      and before.attempts.has(key)
      and after.attempts.get(key) != before.attempts.get(key)
  })
}

// Whether the attempt begins now at the table of a problem that's on offer, or else moves on by the
// next event in its record, which happens now, is true and has room.
fn follows_record(
  before: State,
  after: State,
  reader: Reader,
  problem_id: Str,
  now: Moment,
) -> Bool {
  claim if before.saved_attempt(problem_id, reader.owner) is none {
    result == is_start(after, problem_id, reader.owner, now)
  } else {
    result == any earlier: List<Event> {
      is_step(before, after, problem_id, reader.owner, now, earlier)
    }
  }

  problem = after.problems.get(problem_id) else return false
  start = problem.exercise.matrix
  current = after.attempt_of(reader, problem_id) else return false
  previous = before.attempt_of(reader, problem_id)
    else return after.is_on_offer(problem, now) and current == Attempt(start, now)

  earlier = before.record_of(reader, problem_id)
  event = after.event_of(reader, problem_id, earlier.size) else return false
  event.at == now
    and record.may_follow(start, earlier, previous.matrix, event.action)
    and capacity.has_room(start, earlier, previous.matrix, event.action)
    and current == previous.after(event)
}

spec fn is_start(after: State, problem_id: Str, student_id: Str, now: Moment) -> Bool {
  after.problems.row(problem_id) is some(problem)
    and after.is_on_offer(problem, now)
    and after.saved_attempt(problem_id, student_id) == Attempt(problem.exercise.matrix, now)
}

pub spec fn is_step(
  before: State,
  after: State,
  problem_id: Str,
  student_id: Str,
  now: Moment,
  earlier: [Event],
) -> Bool {
  before.has_record(problem_id, student_id, earlier)
    and after.problems.row(problem_id) is some(problem)
    and before.saved_attempt(problem_id, student_id) is some(previous)
    and after.saved_event(problem_id, student_id, earlier.size) is some(event)
    and event.at == now
    and record.could_happen(problem.exercise.matrix, earlier, previous.matrix, event.action)
    and not attempt.is_repeat(earlier, event.action)
    and capacity.has_room(problem.exercise.matrix, earlier, previous.matrix, event.action)
    and after.saved_attempt(problem_id, student_id) == previous.after(event)
}

// Whether that event is new, and nothing else has changed but her attempt.
pub spec fn State.adds_just_one_event(
  self,
  before: State,
  problem_id: Str,
  student_id: Str,
  number: Int,
) -> Bool {
  before.events.row((problem_id, student_id, number)) is none
    and @events.differs_only_at(before.events, (problem_id, student_id, number))
    and @attempts.differs_only_at(before.attempts, (problem_id, student_id))
    and identical(self, State { ..before, attempts: @attempts, events: @events })
}
