// How a student's work on a set is scored and added up, for her own list and for the mark book.
import ./algebra/hints
import ./attempt { Attempt, Event, Tally }
import ./state { State }
import ./status { Mark, mark_of }

// How she did on one problem.
pub data Score { mark: Mark, slips: Int, hints: Int, is_withdrawn: Bool }

// Whether it's what her record and this deadline add up to.
pub spec fn Score.is_earned(
  self,
  db: State,
  problem_id: Str,
  student_id: Str,
  deadline: Moment,
) -> Bool {
  opaque

  problem = db.problems.row(problem_id) else return false
  if @is_withdrawn != (problem.place is not none and not problem.is_published) { return false }
  saved = db.saved_attempt(problem_id, student_id)
    else return @mark is :not_started and @slips == 0 and @hints == 0

  every events: List<Event> {
    if db.has_record(problem_id, student_id, events) {
      table = attempt.table_after(problem.exercise.matrix, events)
      finished_at = events.last()?.at else saved.started_at
      mark: Mark = if not hints.is_simplified_before(table, table.width()) {
        :working
      } else if finished_at.seconds() <= deadline.seconds() {
        :on_time
      } else {
        :late
      }

      @mark == mark
        and @slips == events.count(it => it.action is :slipped(_, _))
        and @hints == events.count(it => it.action is :hinted(_))
    }
  }
}

pub fn Score.new(attempt: Attempt?, deadline: Moment, is_withdrawn: Bool) -> Score {
  claim every db: State {
    every problem_id: Text {
      every student_id: Text {
        if db.is_valid_at(problem_id, student_id)
            and db.problems.row(problem_id) is some(problem)
            and is_withdrawn == (problem.place is not none and not problem.is_published)
            and attempt == db.saved_attempt(problem_id, student_id) {
          result.is_earned(db, problem_id, student_id, deadline)
        }
      }
    }
  }

  tally = attempt?.tally else Tally {}
  Score { mark: mark_of(attempt, deadline), slips: tally.slips, hints: tally.hints, is_withdrawn }
}

pub data Totals { on_time: Int, late: Int, out_of: Int, slips: Int, hints: Int }

pub spec fn Totals.add_up(self, scores: [Score]) -> Bool {
  @on_time == scores.count(it => it.mark is :on_time and not it.is_withdrawn)
    and @late == scores.count(it => it.mark is :late and not it.is_withdrawn)
    and @out_of == scores.count(it => not it.is_withdrawn)
    and @slips == scores.sum(it => if it.is_withdrawn { 0 } else { it.slips })
    and @hints == scores.sum(it => if it.is_withdrawn { 0 } else { it.hints })
}

pub fn Totals.of(scores: [Score]) -> Totals {
  claim result.add_up(scores)

  counted = scores.filter(score => not score.is_withdrawn)
  Totals {
    on_time: counted.count(score => score.mark is :on_time),
    late: counted.count(score => score.mark is :late),
    out_of: counted.size,
    slips: counted.sum(score => score.slips),
    hints: counted.sum(score => score.hints),
  }
}
