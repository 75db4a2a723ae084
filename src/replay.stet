// An attempt as a lecturer replays it, with all its slips, hints and undos.
import calls
import server/backend { Staff }
import ../share/equations { Grid }
import ./access
import ./account
import ./algebra/hints { Step }
import ./algebra/matrix { Matrix }
import ./attempt { Action, Attempt, Event, Tally }
import ./coaching { ShownHint, ShownSlip, ShownStep }
import ./state { State }
import ./status { Status }
import ./typed { is_named }

// A slip comes with the table that she should have typed.
pub type Happening =
  | started
  | moved(step: ShownStep)
  | slipped(slip: ShownSlip, right: Grid)
  | hinted(hint: ShownHint)
  | undid(back_to: Grid)

// `before` is the table that she was looking at.
pub data Frame { at: Moment, before: Grid, happening: Happening }

// The first frame is always the start.
pub data Replay { title: Text, student: Text, status: Status, tally: Tally, frames: List<Frame> }

export query one(lecturer: Staff, db: State, problem_id: Text, student_id: Text) -> Replay {
  // Every attempt can be replayed.
  claim if db.is_valid() {
    succeeds == (db.saved_attempt(problem_id, student_id) is not none)
  }

  // After the start, there's a frame for each event in her record, in order.
  claim if succeeds {
    db.problems.row(problem_id) is some(problem) and any events: List<Event> {
      db.has_record(problem_id, student_id, events)
        and are_frames_of(result.frames, problem.exercise.matrix, events)
    }
  }

  // The counts at the top are those of the frames below.
  claim if succeeds and db.is_valid() { counts(result.tally, result.frames) }

  exercise = access.managed_problem(db, lecturer, problem_id).exercise
  saved = access.attempt_by(db, lecturer, problem_id, student_id)
    else fail calls.not_found("That student hasn't started this problem.")

  events = access.events_by(db, lecturer, problem_id, student_id)
  Replay {
    title: exercise.title,
    student: account.name_of(db, student_id),
    status: Status.of(saved),
    tally: saved.tally,
    frames: frames_of(exercise.matrix, saved.started_at, events),
  }
}

fn frames_of(start: Matrix, started_at: Moment, events: [Event]) -> List<Frame> {
  claim are_frames_of(result, start, events)
  claim every saved: Attempt {
    if saved.is_sum_of(start, events) { counts(saved.tally, result) }
  }

  var so_far = Attempt(start, started_at)
  var frames: List<Frame> = [Frame { at: started_at, before: start.texts(), happening: :started }]
  for done, event in events {
    invariant so_far.is_sum_of(start, events[..done]) and counts(so_far.tally, frames)
    invariant are_frames_of(frames, start, events[..done])

    happening = describe(so_far.matrix, event.action)
    frames.push(Frame { at: event.at, before: so_far.matrix.texts(), happening })
    prove events[..done + 1] == events[..done] + [event]
    so_far = so_far.after(event)
  }

  frames
}

spec fn are_frames_of(frames: [Frame], start: Matrix, events: [Event]) -> Bool {
  frames.size == events.size + 1
    and frames[0].happening is :started
    and start.is_spelled_by(frames[0].before)
    and every i, event in events {
      (frame, before) = (frames[i + 1], attempt.table_after(start, events[..i]))
      frame.at == event.at
        and before.is_spelled_by(frame.before)
        and shows(frame.happening, before, event.action)
    }
}

spec fn shows(happening: Happening, before: Matrix, action: Action) -> Bool {
  opaque

  match (action, happening) {
    (:moved(move, matrix), :moved(step)) =>
      is_named(move, step.move) and matrix.is_spelled_by(step.rows)
    (:slipped(move, typed), :slipped(slip, right)) => slip.shows(before, move, typed)
      and any table: Matrix { move.leads(before, table) and table.is_spelled_by(right) }
    (:hinted(hint), :hinted(shown)) => is_named(hint.move, shown.move)
    (:undid(matrix), :undid(back_to)) => matrix.is_spelled_by(back_to)
    else => false
  }
}

spec fn counts(tally: Tally, frames: [Frame]) -> Bool {
  tally.moves == frames.count(it => it.happening is :moved(_))
    and tally.slips == frames.count(it => it.happening is :slipped(_, _))
    and tally.hints == frames.count(it => it.happening is :hinted(_))
    and tally.undos == frames.count(it => it.happening is :undid(_))
}

fn describe(before: Matrix, action: Action) -> Happening {
  claim shows(result, before, action)

  match action {
    :moved(move, matrix) => :moved(ShownStep(Step { move, matrix }))
    :slipped(move, typed) => {
      :slipped(coaching.explain_slip(before, move, typed), move.applied_to(before).texts())
    }
    :hinted(hint) => :hinted(coaching.explain_hint(before, hint))
    :undid(matrix) => :undid(matrix.texts())
  }
}
