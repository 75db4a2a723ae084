// How much an attempt's record may hold. It's kept in memory for good, and it's read whole for each
// step and for the replay. So without a limit, a student could make her attempt too large to
// replay, and then fill the server.
import ./algebra/hints
import ./algebra/matrix { Matrix }
import ./algebra/moves { Move }
import ./attempt { Action, Event }

// Both are far more than anyone types by hand. The bits come to nearly 5 million digits.
pub const max_events = 1_000
pub const max_bits = 16_000_000

// Whether this may be added to her record, when `earlier` has brought her from `start` to `table`.
// A full record still takes the hints and their moves. Those come to an end, so she can finish and
// it can't grow much.
pub fn has_room(start: Matrix, earlier: [Event], table: Matrix, action: Action) -> Bool {
  claim result
    == (not is_full(start, earlier) or match action {
      :hinted(_) => true
      :moved(_, after) => hints.next_hint(table) is some(hint) and hint.move.leads(table, after)
      :slipped(_, _) | :undid(_) => false
    })

  if action is :hinted(_) or not is_full(start, earlier) { return true }
  action is :moved(_, after) and hints.lead_to(table, after)
}

pub fn is_full(start: Matrix, events: [Event]) -> Bool {
  events.size >= max_events or bits_to_replay(start, events) >= max_bits
}

// Each frame of a replay also has the table that she was on, which may be far longer than what she
// typed.
pub fn bits_to_replay(start: Matrix, events: [Event]) -> Int {
  var total = 0, in_her_table = bits_in_table(start)
  for event in events {
    total += in_her_table + bits_in_action(event.action)
    if event.action is :moved(_, table) | :undid(table) { in_her_table = bits_in_table(table) }
  }

  total
}

fn bits_in_action(action: Action) -> Int {
  match action {
    :moved(move, table) | :slipped(move, table) => bits_in_move(move) + bits_in_table(table)
    :hinted(hint) => bits_in_move(hint.move)
    :undid(table) => bits_in_table(table)
  }
}

fn bits_in_move(move: Move) -> Int {
  if move is :scale(_, factor) | :add(_, factor, _) { factor.bits() } else { 0 }
}

fn bits_in_table(table: Matrix) -> Int { table.rows.sum(row => row.sum(number => number.bits())) }
