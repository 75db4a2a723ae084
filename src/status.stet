// How far a student has got with a problem.
import ./algebra/hints
import ./attempt { Attempt }

pub table Status | label: Str {
  not_started    | "Not started"
  working        | "In progress"
  finished       | "Finished"
  on_time        | "On time"
  late           | "Late"
}

// In a set, finished work is either on time or late.
pub type Mark = Status where it is not :finished

// Where there's no deadline to judge it by.
pub fn Status.of(attempt: Attempt?) -> Status {
  claim (result is :not_started) == (attempt is none)
  claim (result is :finished)
    == (attempt is some(it) and hints.is_simplified_before(it.matrix, it.matrix.width()))
  claim result is :not_started | :working | :finished

  started = attempt else return :not_started
  if started.is_finished() { :finished } else { :working }
}

// Nothing is added to a finished attempt, so its last event is when she finished. The clock is
// read to the second, so all of 17:00:00 is in time for 17:00.
pub fn mark_of(attempt: Attempt?, deadline: Moment) -> Mark {
  match (Status.of(attempt), attempt) {
    (:finished, some(work)) if work.last_at.seconds() <= deadline.seconds() => :on_time
    (:finished, _) => :late
    (unfinished, _) => unfinished
  }
}
