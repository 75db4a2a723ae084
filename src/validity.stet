// What it means for every attempt to agree with its record. The class list and the worksheet show
// an attempt's table and counts without adding up its record, so this is what makes them true.
part of state

pub spec fn State.is_valid(self) -> Bool {
  opaque

  every problem_id: Text {
    every student_id: Text { @is_valid_at(problem_id, student_id) }
  }
}

pub spec fn State.is_valid_at(self, problem_id: Str, student_id: Str) -> Bool {
  @has_no_gaps(problem_id, student_id)
    and (@attempts.row((problem_id, student_id)) is none or @is_summed_up(problem_id, student_id))
}

// So the record that's read is all of her events.
spec fn State.has_no_gaps(self, problem_id: Str, student_id: Str) -> Bool {
  every number: Int { @is_in_sequence(problem_id, student_id, number) }
}

// If there's such an event, it's hers, and it follows another or else the start of her attempt.
spec fn State.is_in_sequence(self, problem_id: Str, student_id: Str, number: Int) -> Bool {
  row = @events.row((problem_id, student_id, number)) else return true
  row.owner == student_id
    and if number > 0 {
      @events.row((problem_id, student_id, number - 1)) is not none
    } else {
      number == 0 and @attempts.row((problem_id, student_id)) is not none
    }
}

pub proof fn new_state_is_valid() { claim State {}.is_valid() }

pub spec fn State.is_summed_up(self, problem_id: Str, student_id: Str) -> Bool {
  @problems.row(problem_id) is some(problem)
    and @saved_attempt(problem_id, student_id) is some(saved)
    and every events: List<Event> {
      if @has_record(problem_id, student_id, events) {
        saved.is_sum_of(problem.exercise.matrix, events)
      }
    }
}

fn State.has_valid_rows(self) -> Bool {
  claim result == @is_valid()

  attempt_keys = @attempts.all().keys()
  for done, (problem_id, student_id) in attempt_keys {
    invariant every key in attempt_keys[..done] { @is_summed_up(key.0, key.1) }

    prove if @is_valid() { @is_valid_at(problem_id, student_id) }
    if not @agrees_with_record(private_rows.read_as(student_id), problem_id) { return false }
  }

  event_keys = @events.all().keys()
  for done, (problem_id, student_id, number) in event_keys {
    invariant every key in event_keys[..done] { @is_in_sequence(key.0, key.1, key.2) }

    prove if @is_valid() {
      @is_valid_at(problem_id, student_id) and @is_in_sequence(problem_id, student_id, number)
    }

    is_next = if number > 0 {
      @events.has((problem_id, student_id, number - 1))
    } else {
      number == 0 and @attempts.has((problem_id, student_id))
    }

    if not is_next or @events.get((problem_id, student_id, number))?.owner != student_id {
      return false
    }
  }

  true
}

fn State.agrees_with_record(self, reader: Reader, problem_id: Str) -> Bool {
  claim result == @is_summed_up(problem_id, reader.owner)

  problem = @problems.get(problem_id) else return false
  saved = @attempt_of(reader, problem_id) else return false
  saved.sums_up(problem.exercise.matrix, @record_of(reader, problem_id))
}
