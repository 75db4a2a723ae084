import random
import ./algebra/fraction { Fraction, number }
import ./algebra/hints { AnyMove, AnyTable }
import ./algebra/matrix { Cell, matrix_of }

test "a move that leads away from the answer is accepted, in any spelling" {
  move = Move.scale(0, number("3/2"))
  expect judge(matrix_of("1 0 3; 0 2 4"), move, matrix_of("1.5 0 18/4; 0 2 4"))
    == Action.moved(move, matrix_of("3/2 0 9/2; 0 2 4"))
}

test "a rounded fraction is a slip, and so is the table of a different move" {
  typed = matrix_of(each("1 0.333333333333333333; 1 1", "1 1; 3 1", "3 1; 1 1"))
  expect judge(matrix_of("3 1; 1 1"), Move.scale(0, number("1/3")), typed) is :slipped(_, _)
}

test "one wrong cell is caught, wherever it is" (table: AnyTable, chosen: AnyMove, at: (u8, u8)) {
  matrix = table.matrix()
  move = chosen.on(matrix) else return
  cell = Cell { row: at.0 % matrix.height(), column: at.1 % matrix.width() }
  var typed = move.applied_to(matrix)
  expect judge(matrix, move, typed) is :moved(_, _)
  typed.rows[cell.row][cell.column] =
    typed.rows[cell.row][cell.column].plus_multiple(number("1/1000"), number("1/1000"))
  expect judge(matrix, move, typed) is :slipped(_, _)
  expect move.applied_to(matrix).differences(typed) == [cell]
}

test "only a hinted move may go past the limit on digits" {
  longest = "9".repeat(max_step_digits)
  matrix = matrix_of("1/{longest} 2; 0 1")
  expect judge(matrix, Move.swap(0, 1), matrix_of("0 1; 1/{longest} 2")) is :moved(_, _)
  expect judge(matrix, Move.scale(0, number("1/10")), matrix) fails :too_long

  hinted = Move.scale(0, number(longest))
  expect hinted.applied_to(matrix).has_number_over(max_step_digits)
  expect judge(matrix, hinted, hinted.applied_to(matrix)) is :moved(_, _)
}

test "an undo takes a step off the route, but not off the tally" {
  (start, swap, halve) = (matrix_of("2 4; 1 3"), Move.swap(0, 1), Move.scale(0, number("1/2")))
  hint = hints.next_hint(start) else panic("it isn't simplified")
  actions: List<Action> = [
    :hinted(hint),
    :moved(swap, matrix_of("1 3; 2 4")),
    :undid(start),
    :moved(halve, matrix_of("1 2; 1 3")),
    :slipped(swap, start),
    :slipped(halve, start),
  ]
  events = actions.map(action => Event { at: Moment.epoch() + 5m, action })
  var attempt = Attempt(start, Moment.epoch())
  for event in events { attempt = attempt.after(event) }

  expect attempt.tally == Tally { moves: 2, slips: 2, hints: 1, undos: 1 }
  expect attempt.matrix == matrix_of("1 2; 1 3") and attempt.last_at - attempt.started_at == 5m
  expect route(events) == [Step { move: halve, matrix: matrix_of("1 2; 1 3") }]
  expect this_turn(events) == actions[4..] and this_turn(events[..1]) == actions[..1]
  expect this_turn(events[..3]).is_empty()
}

type Press = step | undo | slip

// The model keeps a pile of tables. Each step's is new, so going back to a wrong one would show.
test "undos and the route agree with a pile of tables" (presses: List<Press>) {
  (start, move) = (matrix_of("2 0"), Move.scale(0, number("2")))
  var pile: List<Matrix> = [copy start], events = List<Event>()
  for count, press in presses {
    if press is :undo and pile.size == 1 { continue }
    fresh = matrix_of("2 {count + 1}")
    if press is :step { pile.push(copy fresh) }
    if press is :undo { _ = pile.pop() }
    action: Action = match press {
      :step => :moved(move, fresh)
      :undo => :undid(pile[pile.size - 1])
      :slip => :slipped(move, fresh)
    }

    events.push(Event { at: Moment.epoch(), action })
    expect latest_table(start, events) == pile.last()
    expect table_before_last_step(start, events) == pile[..pile.size - 1].last()
    expect route(events).map(step => step.matrix) == pile[1..]
  }
}

// No two of these numbers have much in common, so hardly anything cancels.
test "hints from the longest numbers that she can reach never outgrow what can be typed" {
  set_time_limit(2m)
  var rng = random.new(1)
  var rows = List.filled(5, List<Fraction>())
  for edit row in rows {
    for _ in 0..6 {
      row.push(number("{long_number(edit rng)}/{long_number(edit rng)}"))
    }
  }

  steps = hints.follow_hints(Matrix { rows })
  expect steps.any(step => step.matrix.has_number_over(8_000))
  expect steps.all(step => not step.matrix.has_number_over(fraction.max_typed_digits))
}

fn long_number(edit rng: random.Rng) -> Text {
  var digits = "9"
  for _ in 1..max_step_digits { digits.add("{rng.below(10)}") }
  digits
}
