// How a student's work on a set is marked and added up, for her own list and for the mark book.
import ./attempt { Attempt, Tally }

pub table Mark | label: Str {
  not_started  | "Not started"
  working      | "In progress"
  on_time      | "On time"
  late         | "Late"
}

// Nothing is added to a finished attempt, so its last event is when she finished. The clock is
// read to the second, so all of 17:00:00 is in time for 17:00.
pub fn Mark.of(attempt: Attempt?, deadline: Moment) -> Mark {
  started = attempt else return :not_started
  if not started.is_finished() { return :working }
  if started.last_at.seconds() <= deadline.seconds() { :on_time } else { :late }
}

// How she did on one problem.
pub data Score { mark: Mark, slips: Int, hints: Int, is_withdrawn: Bool }

pub fn Score.new(attempt: Attempt?, deadline: Moment, is_withdrawn: Bool) -> Score {
  tally = attempt?.tally else Tally {}
  Score { mark: Mark.of(attempt, deadline), slips: tally.slips, hints: tally.hints, is_withdrawn }
}

pub data Totals { on_time: Int, late: Int, out_of: Int, slips: Int, hints: Int }

pub fn Totals.of(scores: [Score]) -> Totals {
  counted = scores.filter(score => not score.is_withdrawn)
  Totals {
    on_time: counted.count(score => score.mark is :on_time),
    late: counted.count(score => score.mark is :late),
    out_of: counted.size,
    slips: counted.sum(score => score.slips),
    hints: counted.sum(score => score.hints),
  }
}
