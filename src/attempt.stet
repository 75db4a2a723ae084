// One student's work on one problem, and how each thing that she submits is judged.
import ./algebra/hints { Hint, Step }
import ./algebra/matrix { Cell, Matrix }
import ./algebra/moves { Flaw, Move }

pub type Action =
  | moved(move: Move, matrix: Matrix)
  | slipped(move: Move, typed: Matrix)
  | hinted(hint: Hint)
  | undid(back_to: Matrix)

pub data Event { at: Moment, action: Action }

pub data Tally { moves: Int = 0, slips: Int = 0, hints: Int = 0, undos: Int = 0 }

// What her events add up to, so that a class list needn't read them all.
pub data Attempt { matrix: Matrix, started_at: Moment, last_at: Moment, tally: Tally = Tally {} }

pub fn Attempt.new(matrix: Matrix, now: Moment) -> Attempt {
  Attempt { matrix, started_at: now, last_at: now }
}

pub fn Attempt.is_finished(self) -> Bool { hints.is_simplified(@matrix) }

// This goes up whenever her table changes, so it tells whether a screen is out of date.
pub fn Attempt.turn(self) -> Int { @tally.moves + @tally.undos }

pub fn Attempt.after(self, event: Event) -> Attempt {
  claim result != self

  // If it summed up her record before, it does once the event is added.
  claim every start: Matrix {
    every earlier: List<Event> {
      if @is_sum_of(start, earlier) { result.is_sum_of(start, earlier + [event]) }
    }
  }

  // A slip or a hint never changes her table.
  claim if event.action is :slipped(_, _) | :hinted(_) { result.matrix == @matrix }

  var next = Attempt { ..copy self, last_at: event.at }
  match event.action {
    :moved(_, matrix) => (next.matrix, next.tally.moves) = (matrix, @tally.moves + 1)
    :undid(matrix) => (next.matrix, next.tally.undos) = (matrix, @tally.undos + 1)
    :slipped(_, _) => next.tally.slips += 1
    :hinted(_) => next.tally.hints += 1
  }

  next
}

// Whether its table, its counts and its time are the ones that these events give.
pub spec fn Attempt.is_sum_of(self, start: Matrix, events: [Event]) -> Bool {
  @matrix == table_after(start, events)
    and @last_at == (events.last()?.at else @started_at)
    and @tally.moves == moves_in(events)
    and @tally.slips == events.count(it => it.action is :slipped(_, _))
    and @tally.hints == events.count(it => it.action is :hinted(_))
    and @tally.undos == undos_in(events)
}

// The store's check, which counts afresh and doesn't use `after`.
pub fn Attempt.sums_up(self, start: Matrix, events: [Event]) -> Bool {
  claim result == @is_sum_of(start, events)

  counted = Tally {
    moves: events.count(it => it.action is :moved(_, _)),
    slips: events.count(it => it.action is :slipped(_, _)),
    hints: events.count(it => it.action is :hinted(_)),
    undos: events.count(it => it.action is :undid(_)),
  }

  @matrix == latest_table(start, events)
    and @last_at == (events.last()?.at else @started_at)
    and @tally == counted
}

// The accepted steps that she hasn't undone.
pub fn route(events: [Event]) -> List<Step> {
  var steps = List<Step>()
  for event in events {
    if event.action is :moved(move, matrix) { steps.push(Step { move, matrix }) }
    if event.action is :undid(_) { _ = steps.pop() }
  }

  steps
}

// The table that she's looking at once these have happened.
pub spec fn table_after(start: Matrix, events: [Event]) -> Matrix {
  last = events.last() else return start
  if last.action is :moved(_, matrix) | :undid(matrix) { return matrix }
  table_after(start, events[..events.size - 1])
}

fn latest_table(start: Matrix, events: [Event]) -> Matrix {
  claim result == table_after(start, events)

  for event in reverse events {
    if event.action is :moved(_, matrix) | :undid(matrix) { return matrix }
  }

  start
}

// Where an undo goes back to, which is the table that she was looking at when she made her last
// step. It's none if there's no step to undo.
pub fn table_before_last_step(start: Matrix, events: [Event]) -> Matrix? {
  claim every table: Matrix { (result == table) == is_way_back(start, events, table) }
  claim (result is none) == every at in 0..events.size { is_all_undone(events[at..]) }

  var undos = 0
  for at, event in reverse events {
    invariant undos == undos_in(events[at..]) - moves_in(events[at..]) and undos >= 0
    invariant every later in at..events.size { is_all_undone(events[later..]) }

    if event.action is :undid(_) { undos += 1 }
    if event.action is :moved(_, _) {
      if undos == 0 {
        prove is_last_step(events, at)
        return latest_table(start, events[..at])
      }

      undos -= 1
    }
  }

  none
}

pub spec fn is_way_back(start: Matrix, events: [Event], table: Matrix) -> Bool {
  any at in 0..events.size {
    is_last_step(events, at) and table == table_after(start, events[..at])
  }
}

// Going back from the end, her last step is the first move that the undos since don't account for.
spec fn is_last_step(events: [Event], at: Int) -> Bool {
  require 0 <= at < events.size

  not is_all_undone(events[at..])
    and every later in at + 1..events.size { is_all_undone(events[later..]) }
}

spec fn is_all_undone(events: [Event]) -> Bool { moves_in(events) <= undos_in(events) }
spec fn moves_in(events: [Event]) -> Int { events.count(it => it.action is :moved(_, _)) }
spec fn undos_in(events: [Event]) -> Int { events.count(it => it.action is :undid(_)) }

// The slips and hints since her table last changed.
pub fn this_turn(events: [Event]) -> List<Action> {
  spec since = events.size - result.size
  claim since >= 0 and result == events[since..].map(event => event.action)
  claim every action in result { action is :slipped(_, _) | :hinted(_) }
  claim since == 0 or events[since - 1].action is :moved(_, _) | :undid(_)

  last_change = events.find_last_where(event => event.action is :moved(_, _) | :undid(_))
  events[last_change.map(at => at + 1) else 0..].map(event => event.action)
}

// Whether she has had this very slip or hint since her table last changed.
pub spec fn is_repeat(events: [Event], action: Action) -> Bool {
  any at in 0..events.size {
    events[at].action == action
      and every later in at..events.size { events[later].action is :slipped(_, _) | :hinted(_) }
  }
}

pub fn repeats(events: [Event], action: Action) -> Bool {
  claim result == is_repeat(events, action)

  for event in reverse events {
    if event.action is :moved(_, _) | :undid(_) { return false }
    if event.action == action { return true }
  }

  false
}

// ## Judging a move

// For a numerator or a denominator that a move leaves in her table.
pub const max_step_digits = 300

pub type Refusal = invalid(Flaw) | wrong_shape | too_long

// Gives `:moved` or `:slipped`. It fails if there's no arithmetic to check.
pub fn judge(matrix: Matrix, move: Move, typed: Matrix) -> Action fails Refusal {
  // Every valid move is judged, whether or not it's the hinted one, unless its numbers are too
  // long.
  claim succeeds
    == (move.is_valid_for(matrix)
      and typed.has_shape_of(matrix)
      and (hints.lead_to(matrix, move.applied_to(matrix))
        or not move.applied_to(matrix).has_number_over(max_step_digits)))

  // It's accepted exactly when every cell is what the textbook's definition gives.
  claim if succeeds {
    result
      == if move.leads(matrix, typed) {
        Action.moved(move, typed)
      } else {
        Action.slipped(move, typed)
      }
  }

  if move.flaw(matrix) is some(flaw) { fail Refusal.invalid(flaw) }
  if not typed.has_shape_of(matrix) { fail Refusal.wrong_shape }
  right = move.applied_to(matrix)
  proof move.leads_to_one_table(matrix, right, typed)
  if right.has_number_over(max_step_digits) and not hints.lead_to(matrix, right) {
    fail Refusal.too_long
  }

  wrong = right.differences(typed)
  if wrong.is_empty() { return :moved(move, right) }

  // Naming one wrong cell keeps the proof short.
  prove wrong.has(Cell { row: wrong[0].row, column: wrong[0].column })
  :slipped(move, typed)
}

// Those two claims settle when `judge` gives a verdict, and which. These lemmas follow from them.

// She's never turned away for following a hint, however long its numbers are.
pub proof fn hinted_move_is_judged(matrix: Matrix, move: Move, typed: Matrix) {
  claim if hints.next_hint(matrix)?.move == move and typed.has_shape_of(matrix) {
    judge(matrix, move, typed) succeeds
  }

  // Nor for getting to the hint's table by naming her move in another way.
  claim if hints.next_hint(matrix) is some(hint)
      and hint.move.leads(matrix, typed)
      and move.leads(matrix, typed) {
    judge(matrix, move, typed) succeeds
  }

  if move.leads(matrix, typed) {
    move.leads_to_one_table(matrix, move.applied_to(matrix), typed)
  }
}

// A step is a slip just when her table differs from the one that the coach works out, and otherwise
// that one is kept. Fractions are in lowest terms, so `==` compares the cells' values.
pub proof fn verdict_agrees_with_worked_table(matrix: Matrix, move: Move, typed: Matrix) {
  claim if judge(matrix, move, typed) returns verdict {
    right = move.applied_to(matrix)
    verdict == if typed == right { Action.moved(move, right) } else { Action.slipped(move, typed) }
  }

  if move.is_valid_for(matrix) and typed.has_shape_of(matrix) {
    move.leads_to_one_table(matrix, move.applied_to(matrix), typed)
  }
}
