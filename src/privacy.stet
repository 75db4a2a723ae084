// Proves that nothing a student is sent depends on another's attempt or extension, or on whether
// there is one.
// Nothing calls this code. Each function makes one of her calls in two worlds, where everyone
// else's attempts, records and extensions may differ in any way, and finds that she can't tell them
// apart.
//
// Add a function here for each new export that a student may call and that reads the State.
import calls { Seen }
import server/backend { Now, Tx, User }
import ../share/equations { Grid }
import ../share/notation { NamedMove }
import ./access
import ./account
import ./attempt { Event }
import ./authoring { Wording }
import ./homework
import ./problems
import ./state { State }
import ./working { is_recorded }

// The two worlds have the same problems, sets and names, and she has the same extensions and has
// done the same in each.
spec fn are_alike_for(user: User, a: State, b: State) -> Bool {
  identical(a.problems, b.problems)
    and identical(a.sets, b.sets)
    and identical(a.names, b.names)
    and (every set_id: Text {
      identical(a.extensions.row((set_id, user.id)), b.extensions.row((set_id, user.id)))
    })
    and every problem_id: Text {
      identical(a.attempts.row((problem_id, user.id)), b.attempts.row((problem_id, user.id)))
        and every number: Int {
          identical(
            a.events.row((problem_id, user.id, number)),
            b.events.row((problem_id, user.id, number)),
          )
        }
    }
}

// A refusal could give something away too.
type Outcome<T, E> = replied(T) | refused(E)

fn outcome<T, E>(call: fn() -> T fails E) -> Outcome<T, E> {
  :replied(call() catch refusal { return :refused(refusal) })
}

pub fn my_name(user: User, a: State, b: State) -> ProofOnly<Bool> fails nothing {
  proved require are_alike_for(user, a, b)
  claim result

  first = outcome(() => account.my_name(user, a))
  second = outcome(() => account.my_name(user, b))
  proof_only(identical(first, second))
}

pub fn list(user: User, a: State, b: State, now: Now) -> ProofOnly<Bool> fails nothing {
  proved require are_alike_for(user, a, b)
  claim result

  prove identical(access.assignments(a, user, now), access.assignments(b, user, now))
  first = outcome(() => problems.list(user, a, now))
  second = outcome(() => problems.list(user, b, now))
  proof_only(identical(first, second))
}

pub fn sets(user: User, a: State, b: State, now: Now) -> ProofOnly<Bool> fails nothing {
  proved require are_alike_for(user, a, b)
  claim result

  prove identical(access.open_sets(a, user, now), access.open_sets(b, user, now))
  prove every set: access.OpenSet {
    if homework.listed(a, user, set, now) returns one {
      if homework.listed(b, user, set, now) returns other { identical(one, other) }
    }
  } by {
    assignments_are_alike(user, a, b, set.id, now)
  }

  first = outcome(() => homework.list(user, a, now))
  second = outcome(() => homework.list(user, b, now))
  proof_only(identical(first, second))
}

pub fn sheet(user: User, a: State, b: State, now: Now, id: Text) -> ProofOnly<Bool> fails nothing {
  proved require are_alike_for(user, a, b)
  claim result

  first = outcome(() => working.sheet(user, a, now, id))
  second = outcome(() => working.sheet(user, b, now, id))
  proof_only(identical(first, second))
}

// Until its set opens, each call about a problem gets just the answer for one that doesn't exist.
pub fn unopened(
  user: User,
  edit db: State,
  edit tx: Tx,
  id: Text,
  missing: Text,
  seen: Seen<Wording>,
  turn: Seen<Int>,
  move: NamedMove,
  rows: Grid,
) -> ProofOnly<Bool> fails nothing {
  proved require db.is_in_unopened_set(id, tx.now) and db.saved_attempt(id, user.id) is none
  proved require db.problems.row(missing) is none, user.id == tx.user_id
  claim result

  sheets = (
    outcome(() => working.sheet(user, db, tx.now, id)),
    outcome(() => working.sheet(user, db, tx.now, missing)),
  )
  starts = (
    outcome(() => problems.start(user, edit db, edit tx, id, seen)),
    outcome(() => problems.start(user, edit db, edit tx, missing, seen)),
  )
  steps = (
    outcome(() => working.submit(user, edit db, edit tx, id, turn, move, rows)),
    outcome(() => working.submit(user, edit db, edit tx, missing, turn, move, rows)),
  )
  hints = (
    outcome(() => working.ask_for_hint(user, edit db, edit tx, id, turn)),
    outcome(() => working.ask_for_hint(user, edit db, edit tx, missing, turn)),
  )
  undos = (
    outcome(() => working.undo(user, edit db, edit tx, id, turn)),
    outcome(() => working.undo(user, edit db, edit tx, missing, turn)),
  )
  proof_only(
    identical(
      (sheets.0, starts.0, steps.0, hints.0, undos.0),
      (sheets.1, starts.1, steps.1, hints.1, undos.1),
    )
  )
}

// ## Writes
// The worlds are still alike afterward, so no later call can tell them apart either.

pub fn start(
  user: User,
  edit a: State,
  edit b: State,
  edit tx: Tx,
  id: Text,
  seen: Seen<Wording>,
) -> ProofOnly<Bool> fails nothing {
  proved require are_alike_for(user, a, b), user.id == tx.user_id
  claim result

  first = outcome(() => problems.start(user, edit a, edit tx, id, seen))
  second = outcome(() => problems.start(user, edit b, edit tx, id, seen))
  proof_only(identical(first, second) and are_alike_for(user, a, b))
}

pub fn submit(
  user: User,
  edit a: State,
  edit b: State,
  edit tx: Tx,
  id: Text,
  turn: Seen<Int>,
  move: NamedMove,
  rows: Grid,
) -> ProofOnly<Bool> fails nothing {
  proved require are_alike_for(user, a, b), user.id == tx.user_id
  claim result

  proof records_are_alike(user, a, b, id)
  first = outcome(() => working.submit(user, edit a, edit tx, id, turn, move, rows))
  second = outcome(() => working.submit(user, edit b, edit tx, id, turn, move, rows))
  prove identical(first, second)
  prove are_alike_for(user, a, b) by {
    if first is :replied(_) {
      spec table = access.open_attempt(old a, user, id, tx.now).matrix
      prove access.open_attempt(old b, user, id, tx.now).matrix == table
      spec event = Event { at: tx.now, action: working.judge_typed(table, move, rows) }
      one_event_keeps_them_alike(user, old a, old b, a, b, id, event)
    } else {
      prove identical(a, old a) and identical(b, old b)
    }
  }

  proof_only(identical(first, second) and are_alike_for(user, a, b))
}

pub fn ask_for_hint(
  user: User,
  edit a: State,
  edit b: State,
  edit tx: Tx,
  id: Text,
  turn: Seen<Int>,
) -> ProofOnly<Bool> fails nothing {
  proved require are_alike_for(user, a, b), user.id == tx.user_id
  claim result

  first = outcome(() => working.ask_for_hint(user, edit a, edit tx, id, turn))
  second = outcome(() => working.ask_for_hint(user, edit b, edit tx, id, turn))
  proof recording_keeps_them_alike(user, old a, old b, a, b, id)
  proof_only(identical(first, second) and are_alike_for(user, a, b))
}

pub fn undo(
  user: User,
  edit a: State,
  edit b: State,
  edit tx: Tx,
  id: Text,
  turn: Seen<Int>,
) -> ProofOnly<Bool> fails nothing {
  proved require are_alike_for(user, a, b), user.id == tx.user_id
  claim result

  proof records_are_alike(user, a, b, id)
  first = outcome(() => working.undo(user, edit a, edit tx, id, turn))
  second = outcome(() => working.undo(user, edit b, edit tx, id, turn))
  proof recording_keeps_them_alike(user, old a, old b, a, b, id)
  proof_only(identical(first, second) and are_alike_for(user, a, b))
}

proof fn assignments_are_alike(user: User, a: State, b: State, set_id: Text, now: Moment) {
  require are_alike_for(user, a, b)
  claim if access.assignments_in(a, user, set_id, now) returns one {
    if access.assignments_in(b, user, set_id, now) returns other { identical(one, other) }
  }

  if a.problems_in(set_id) returns ids and b.problems_in(set_id) returns same_ids {
    prove identical(ids, same_ids)
  }
}

// So her record is as full in one world as in the other.
proof fn records_are_alike(user: User, a: State, b: State, id: Text) {
  require are_alike_for(user, a, b)
  claim identical(access.own_events(a, user, id), access.own_events(b, user, id))
}

proof fn recording_keeps_them_alike(
  user: User,
  a: State,
  b: State,
  next_a: State,
  next_b: State,
  id: Text,
) {
  require are_alike_for(user, a, b)
  claim every event: Event {
    if is_recorded(a, next_a, id, user.id, event) and is_recorded(b, next_b, id, user.id, event) {
      are_alike_for(user, next_a, next_b)
    }
  } by {
    if is_recorded(a, next_a, id, user.id, event) and is_recorded(b, next_b, id, user.id, event) {
      one_event_keeps_them_alike(user, a, b, next_a, next_b, id, event)
    }
  }
}

// The same for an event that's known, which spares the prover from searching for it.
proof fn one_event_keeps_them_alike(
  user: User,
  a: State,
  b: State,
  next_a: State,
  next_b: State,
  id: Text,
  event: Event,
) {
  require are_alike_for(user, a, b)
  require is_recorded(a, next_a, id, user.id, event), is_recorded(b, next_b, id, user.id, event)
  claim are_alike_for(user, next_a, next_b)

  prove every first: List<Event> {
    every second: List<Event> {
      if a.has_record(id, user.id, first) and b.has_record(id, user.id, second) { first == second }
    }
  }
}
