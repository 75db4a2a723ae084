// An attempt as a lecturer replays it, with all its slips, hints and undos.
import calls
import server/backend { Staff }
import ../share/equations { Grid }
import ./access
import ./account
import ./algebra/hints { Step }
import ./algebra/matrix { Matrix }
import ./attempt { Action, Attempt, Tally }
import ./coaching { ShownHint, ShownSlip, ShownStep }
import ./problems { Status }
import ./state { State }

// A slip comes with the table that she should have typed.
pub type Happening =
  | started
  | moved(step: ShownStep)
  | slipped(slip: ShownSlip, right: Grid)
  | hinted(hint: ShownHint)
  | undid(back_to: Grid)

// `before` is the table that she was looking at.
pub data Frame { at: Moment, before: Grid, happening: Happening }

// The first frame is always the start.
pub data Replay { title: Text, student: Text, status: Status, tally: Tally, frames: List<Frame> }

export query one(lecturer: Staff, db: State, problem_id: Text, student_id: Text) -> Replay {
  exercise = access.managed_problem(db, lecturer, problem_id).exercise
  saved = access.attempt_by(db, lecturer, problem_id, student_id)
    else fail calls.not_found("That student hasn't started this problem.")

  var so_far = Attempt(exercise.matrix, saved.started_at)
  var frames: List<Frame> = [
    Frame { at: saved.started_at, before: exercise.matrix.texts(), happening: :started },
  ]
  for event in access.events_by(db, lecturer, problem_id, student_id) {
    happening = describe(so_far.matrix, event.action)
    frames.push(Frame { at: event.at, before: so_far.matrix.texts(), happening })
    so_far = so_far.after(event)
  }

  Replay {
    title: exercise.title,
    student: account.name_of(db, student_id),
    status: Status.of(saved),
    tally: saved.tally,
    frames,
  }
}

fn describe(before: Matrix, action: Action) -> Happening {
  match action {
    :moved(move, matrix) => :moved(ShownStep(Step { move, matrix }))
    :slipped(move, typed) => {
      :slipped(coaching.explain_slip(before, move, typed), move.applied_to(before).texts())
    }
    :hinted(hint) => :hinted(coaching.explain_hint(before, hint))
    :undid(matrix) => :undid(matrix.texts())
  }
}
