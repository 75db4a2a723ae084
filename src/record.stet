// What may be added to a student's record. The store's rules ask this, and the mutations don't, so
// a mistake in one of those can't also excuse itself.
import ./algebra/hints
import ./algebra/matrix { Matrix }
import ./attempt { Action, Event }

// Whether she could truly have done this next, when `earlier` had brought her from `start` to
// `table`.
pub spec fn could_happen(start: Matrix, earlier: [Event], table: Matrix, action: Action) -> Bool {
  not hints.is_simplified_before(table, table.width()) and match action {
    :moved(move, matrix) => move.leads(table, matrix)
    :slipped(move, typed) => {
      move.is_valid_for(table) and typed.has_shape_of(table) and not move.leads(table, typed)
    }
    :hinted(hint) => hints.next_hint(table) == hint
    :undid(back_to) => attempt.is_way_back(start, earlier, back_to)
  }
}

pub fn may_follow(start: Matrix, earlier: [Event], table: Matrix, action: Action) -> Bool {
  claim result
    == (could_happen(start, earlier, table, action) and not attempt.is_repeat(earlier, action))

  if hints.is_simplified(table) or attempt.repeats(earlier, action) { return false }
  match action {
    :moved(move, typed) | :slipped(move, typed) => {
      if move.flaw(table) is not none or not typed.has_shape_of(table) { return false }
      right = move.applied_to(table)
      proof move.leads_to_one_table(table, right, typed)
      (typed == right) == (action is :moved(_, _))
    }
    :hinted(hint) => hints.next_hint(table) == hint
    :undid(back_to) => attempt.table_before_last_step(start, earlier) == back_to
  }
}
