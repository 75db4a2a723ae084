import random
import ./algebra/fraction { Fraction, number }
import ./algebra/matrix { matrix_of }

fn at_the_start(action: Action) -> Event { Event { at: Moment.epoch(), action } }

test "a record is full at its thousandth event" {
  start = matrix_of("2 4")
  events = List.filled(1_000, at_the_start(:moved(:scale(0, number("1")), start)))
  expect is_full(start, events) and not is_full(start, events[1..])
}

test "every number counts, and her table counts again at each event" {
  // 2 and 4 take 3 and 4 bits with their denominators, and 1/255 takes 9.
  (start, tiny) = (matrix_of("2 4"), number("1/255"))
  (move, scaled) = (Move.scale(0, tiny), matrix_of("2/255 4/255"))
  hint = hints.next_hint(start) else panic("it isn't simplified")
  actions: List<Action> = [
    :hinted(hint),
    :moved(move, scaled),
    :slipped(move, start),
    :undid(start),
    :hinted(hint),
  ]
  events = actions.map(at_the_start)
  expect List.filled_by(6, count => bits_to_replay(start, events[..count]))
    == [0, 10, 47, 84, 112, 122]
}

// At every step of the largest problem, she takes a hint, makes five slips, gets it right, undoes
// that and does it again.
test "the most that anyone would do by hand leaves room to spare" {
  var rng = random.new(1)
  var rows = List.filled(5, List<Fraction>())
  for edit row in rows {
    for _ in 0..6 {
      row.push(number("{900_000 + rng.below(99_999)}/{900_000 + rng.below(99_999)}"))
    }
  }

  start = Matrix { rows }
  var before = copy start, events = List<Event>()
  for step in hints.follow_hints(start) {
    hint = hints.next_hint(before) else panic("there's a step from it")
    (slip, right) = (Action.slipped(step.move, before), Action.moved(step.move, step.matrix))
    for action in [:hinted(hint), slip, slip, slip, slip, slip, right, :undid(before), right] {
      events.push(at_the_start(action))
    }

    before = step.matrix
  }

  expect before.has_number_over(150) and events.size == 25 * 9
  expect bits_to_replay(start, events) < max_bits / 2
}
