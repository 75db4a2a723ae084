// A student's work on a problem: her moves, her hints and her undos.
import calls { Seen }
import server/backend { Now, Tx, User }
import server/private_rows { Private }
import ../share/equations { Grid }
import ../share/notation { NamedMove }
import ./access { OpenSet }
import ./algebra/hints
import ./algebra/matrix { Matrix }
import ./algebra/solution { Solution }
import ./attempt { Action, Attempt, Event, Tally }
import ./authoring { Wording }
import ./capacity
import ./coaching { ShownHint, ShownSlip, ShownStep }
import ./record
import ./state { State }
import ./typed

// `progress` is none until she starts.
pub data Worksheet { wording: Wording, set: OpenSet?, is_withdrawn: Bool, progress: Progress? }

// `hint` and `slip` are about the table that she's on, and `solution` comes once she has finished.
pub data Progress {
  turn: Int,
  rows: Grid,
  steps: List<ShownStep>,
  tally: Tally,
  hint: ShownHint? = none,
  slip: ShownSlip? = none,
  solution: Solution? = none,
}

export query sheet(user: User, db: State, now: Now, id: Text) -> Worksheet {
  // She can always come back to a problem that she has started, and finds her last slip and her
  // hint as she left them.
  claim if db.problems.row(id) is not none and db.saved_attempt(id, user.id) is some(saved) {
    succeeds
      and result.progress is some(progress)
      and progress.recalls(saved.matrix, attempt.this_turn(access.own_events(db, user, id)))
  }

  // Her screen has the table and the counts that her record gives.
  claim if succeeds and db.is_valid() and result.progress is some(progress) {
    db.problems.row(id) is some(problem)
      and db.saved_attempt(id, user.id) is some(saved)
      and saved.is_sum_of(problem.exercise.matrix, access.own_events(db, user, id))
      and saved.matrix.is_spelled_by(progress.rows)
      and saved.tally == progress.tally
  }

  // It names a set only once that has opened, and with her own deadline.
  claim if succeeds and result.set is some(set) {
    db.is_in_set(id, set.id) and set.is_open_for(db, user, now)
  }

  assignment = access.assignment(db, user, id, now)
  Worksheet {
    wording: Wording(assignment.problem.exercise),
    set: assignment.set,
    is_withdrawn: assignment.problem.is_withdrawn(),
    progress: assignment.attempt.map(it => progress_of(it, access.own_events(db, user, id))),
  }
}

fn progress_of(current: Attempt, events: [Event]) -> Progress {
  claim current.matrix.is_spelled_by(result.rows) and result.tally == current.tally
  claim (result.solution is not none) == current.is_finished()
  claim result.recalls(current.matrix, attempt.this_turn(events))

  var progress = Progress {
    turn: current.turn(),
    rows: current.matrix.texts(),
    steps: attempt.route(events).map(step => ShownStep(step)),
    tally: current.tally,
    solution: if current.is_finished() { solution.solve(current.matrix) } else { none },
  }

  actions = attempt.this_turn(events)
  if actions.first_where(it => it is :hinted(_)) is some(:hinted(hint)) {
    progress.hint = coaching.explain_hint(current.matrix, hint)
  }

  if actions.last_where(it => it is :slipped(_, _)) is some(:slipped(move, table)) {
    progress.slip = coaching.explain_slip(current.matrix, move, table)
  }

  progress
}

// Whether it marks just the wrong cells of the last slip among these, and has their hint.
spec fn Progress.recalls(self, table: Matrix, actions: [Action]) -> Bool {
  has_slip = if actions.last_where(it => it is :slipped(_, _)) is some(:slipped(move, wrong)) {
    @slip is some(slip) and slip.shows(table, move, wrong)
  } else {
    @slip is none
  }

  has_hint = if actions.first_where(it => it is :hinted(_)) is some(:hinted(hint)) {
    @hint is some(shown) and typed.is_named(hint.move, shown.move)
  } else {
    @hint is none
  }

  has_slip and has_hint
}

// Returns the slip, or none if the step was accepted. A slip isn't a refusal, since it's recorded.
export mutation submit(
  user: User,
  edit db: State,
  edit tx: Tx,
  id: Text,
  turn: Seen<Int>,
  move: NamedMove,
  rows: Grid,
) -> ShownSlip? {
  // Nothing else turns her away.
  claim if attempt_at(old db, user, id, turn, tx.now) returns open
      and judge_typed(open.matrix, move, rows) returns judged
      and (judged is :slipped(_, _) or has_room(old db, user, id, judged)) {
    succeeds
  }

  // She hears of a slip exactly when a cell is wrong, and just the wrong cells are marked.
  claim if succeeds {
    before = access.open_attempt(old db, user, id, tx.now).matrix
    (made, table) = (typed.move(move), typed.table(rows))
    (result is none) == made.leads(before, table)
      and if result is some(slip) { slip.shows(before, made, table) }
  }

  // And that's what goes in her record.
  claim if succeeds {
    before = access.open_attempt(old db, user, id, tx.now).matrix
    is_recorded(old db, db, id, user.id, Event {
      at: tx.now,
      action: judge_typed(before, move, rows),
    })
  }

  current = attempt_at(db, user, id, turn, tx.now)
  action = judge_typed(current.matrix, move, rows)
  record_once(edit db, edit tx, user, id, current, action)
  :slipped(made, table) = action else return none
  coaching.explain_slip(current.matrix, made, table)
}

pub fn judge_typed(matrix: Matrix, move: NamedMove, rows: Grid) -> Action {
  // Any move that can be read is judged, and not just the hinted one.
  claim if typed.move(move) returns made
      and typed.table(rows) returns table
      and made.is_valid_for(matrix)
      and table.has_shape_of(matrix)
      and not made.applied_to(matrix).has_number_over(300) {
    succeeds
  }

  // The hinted move comes back as the text that she was shown. It's still never refused, with any
  // table of the right size that can be read.
  claim if hints.next_hint(matrix) is some(hint)
      and typed.is_named(hint.move, move)
      and typed.can_be_named(hint.move)
      and typed.table(rows) returns table
      and table.has_shape_of(matrix) {
    succeeds
  }

  claim if succeeds {
    result == attempt.judge(matrix, typed.move(move), typed.table(rows))
  }

  attempt.judge(matrix, typed.move(move), typed.table(rows)) catch attempt.Refusal(refusal) {
    fail calls.invalid(coaching.explain_refusal(refusal))
  }
}

// This is a mutation because a hint is recorded before it's shown.
export mutation ask_for_hint(user: User, edit db: State, edit tx: Tx, id: Text, turn: Seen<Int>) {
  claim succeeds == (attempt_at(old db, user, id, turn, tx.now) succeeds)
  claim if succeeds {
    hints.next_hint(access.open_attempt(old db, user, id, tx.now).matrix) is some(hint)
      and is_recorded(old db, db, id, user.id, Event { at: tx.now, action: :hinted(hint) })
  }

  current = attempt_at(db, user, id, turn, tx.now)
  hint = hints.next_hint(current.matrix) else panic("an unfinished table has a hint")
  record_once(edit db, edit tx, user, id, current, :hinted(hint))
}

export mutation undo(user: User, edit db: State, edit tx: Tx, id: Text, turn: Seen<Int>) {
  // Any step that still stands can be undone, until her record is full.
  claim if attempt_at(old db, user, id, turn, tx.now) succeeds
      and (old db).problems.row(id) is some(problem) {
    (table, events) = (problem.exercise.matrix, access.own_events(old db, user, id))
    succeeds
      == (attempt.table_before_last_step(table, events) is not none
        and not capacity.is_full(table, events))
  }

  // She's then on the table that she was looking at when she made her last step.
  claim if succeeds {
    (old db).problems.row(id) is some(problem)
      and db.saved_attempt(id, user.id) is some(undone)
      and attempt.is_way_back(
        problem.exercise.matrix,
        access.own_events(old db, user, id),
        undone.matrix,
      )
      and is_recorded(old db, db, id, user.id, Event { at: tx.now, action: :undid(undone.matrix) })
  }

  current = attempt_at(db, user, id, turn, tx.now)
  start = access.assignment(db, user, id, tx.now).problem.exercise.matrix
  back_to = attempt.table_before_last_step(start, access.own_events(db, user, id))
    else fail calls.invalid("There's no step to undo.")
  record_once(edit db, edit tx, user, id, current, :undid(back_to))
}

// Work from a screen that's behind would be judged against the wrong table.
fn attempt_at(db: State, user: User, id: Str, turn: Seen<Int>, now: Moment) -> Attempt {
  claim succeeds
    == (access.open_attempt(db, user, id, now) returns open and turn.value == open.turn())

  current = access.open_attempt(db, user, id, now)
  turn.check_unchanged(
    current.turn(),
    message: "Your table has changed in another window. Go on from the one that's shown now.",
  )

  current
}

// The same hint or slip at the same step isn't held against her twice. Once her record is full, a
// slip is left out, so that its cells can still be marked.
fn record_once(edit db: State, edit tx: Tx, user: User, id: Str, current: Attempt, action: Action) {
  require user.id == tx.user_id
  proved require db.saved_attempt(id, user.id) == current
  proved require db.problems.row(id) is some(problem) and every earlier: List<Event> {
    if db.has_record(id, user.id, earlier) {
      record.could_happen(problem.exercise.matrix, earlier, current.matrix, action)
    }
  }

  claim succeeds == (action is :slipped(_, _) or has_room(old db, user, id, action))
  claim if succeeds {
    is_recorded(old db, db, id, user.id, Event { at: tx.now, action })
  } else {
    identical(db, old db)
  }

  start = access.assignment(db, user, id, tx.now).problem.exercise.matrix
  earlier = access.own_events(db, user, id)
  if attempt.repeats(earlier, action) { return }
  if not capacity.has_room(start, earlier, current.matrix, action) {
    if action is :slipped(_, _) { return }
    fail calls.invalid("This attempt is too long to take more. Follow the hints to finish it.")
  }

  event = Event { at: tx.now, action }
  spec (before, added) = (db, event)
  db.attempts.put((id, tx.user_id), Private(tx.user_id, current.after(event)))
  db.events.insert((id, tx.user_id, earlier.size), Private(tx.user_id, event))
  prove db.saved_event(id, tx.user_id, earlier.size) == added
  prove db.saved_attempt(id, tx.user_id) == current.after(added)
  prove state.is_step(before, db, id, tx.user_id, tx.now, earlier)
  prove earlier.size == 0 or before.events.row((id, tx.user_id, earlier.size - 1)) is not none
  proof state.step_stays_valid(before, db, id, tx.user_id, tx.now, earlier)
}

spec fn has_room(db: State, user: User, id: Str, action: Action) -> Bool {
  db.problems.row(id) is some(problem)
    and db.saved_attempt(id, user.id) is some(saved)
    and capacity.has_room(
      problem.exercise.matrix,
      access.own_events(db, user, id),
      saved.matrix,
      action,
    )
}

// Whether the event was put at the end of her record and nothing else changed, unless it's a
// repeat, or a slip once the record is full.
pub spec fn is_recorded(
  before: State,
  after: State,
  id: Str,
  student_id: Str,
  event: Event,
) -> Bool {
  problem = before.problems.row(id) else return false
  any earlier: List<Event> {
    is_left_out = attempt.is_repeat(earlier, event.action)
      or (event.action is :slipped(_, _) and capacity.is_full(problem.exercise.matrix, earlier))
    before.has_record(id, student_id, earlier)
      and if is_left_out {
        identical(after, before)
      } else {
        state.is_step(before, after, id, student_id, event.at, earlier)
          and after.saved_event(id, student_id, earlier.size) == event
          and after.adds_just_one_event(before, id, student_id, earlier.size)
          and if before.is_valid() { after.is_valid() }
      }
  }
}
