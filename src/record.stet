// What may be added to a student's record. The store's rules ask this, and the mutations don't, so
// a mistake in one of those can't also excuse itself.
import ./algebra/hints
import ./algebra/matrix { Matrix }
import ./attempt { Action, Event }

// Whether she could truly have done this next, when `earlier` had brought her from `start` to
// `table`.
pub fn may_follow(start: Matrix, earlier: [Event], table: Matrix, action: Action) -> Bool {
  if hints.is_simplified(table) or attempt.this_turn(earlier).has(action) { return false }
  match action {
    :moved(move, matrix) => move.flaw(table) is none and matrix == move.applied_to(table)
    :slipped(move, typed) => {
      move.flaw(table) is none
        and typed.has_shape_of(table)
        and not move.applied_to(table).differences(typed).is_empty()
    }
    :hinted(hint) => hints.next_hint(table) == hint
    :undid(back_to) => attempt.table_before_last_step(start, earlier) == back_to
  }
}
