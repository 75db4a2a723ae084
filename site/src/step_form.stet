// One step of a student's work. She names a move, types the table that it gives, and checks it.
import calls
import icons { Icon }
import ../../share/equations { cell_name, Grid }
import ../../share/notation { NamedMove }
import ../../src/algebra/matrix { Cell }
import ../../src/coaching { ShownHint, ShownSlip }
import ../../src/working { Progress }
import ./coach_notes { HintNote, SlipNote }
import ./maths { Matrix, MatrixFrame, MoveArrow, Number, NumberInput }
import ./move_picker { MovePicker }

// Draw this with the turn as its key, so that each step starts afresh.
pub view StepForm(id: Str, progress: Progress) {
  live decision = calls.deciding_on(progress.turn)
  live height = progress.rows.size
  live width = progress.rows[0].size

  // She comes back to her last slip, if she left without putting it right.
  var slip = progress.slip
  var move = progress.slip?.move else first_choice(progress.rows.size)
  var entries = entries_at_first(progress)

  // The rows that her move doesn't touch are copied for her.
  live changed = @move.changed_rows()
  live rows = List.filled_by(@height, row => {
    if @changed.has(row) { @entries[row] } else { progress.rows[row] }
  })

  // A cell stays marked until she changes it or her move.
  fn is_wrong(row: Size, column: Size) -> Bool {
    last = @slip else return false
    last.move == @move
      and last.wrong.any(it => it.cell == Cell { row, column })
      and last.typed[row][column] == @rows[row][column]
  }

  fn check_step() {
    (sent_move, sent_rows) = (copy @move, copy @rows)
    found = await Server.working.submit(id, @decision.seen, sent_move, sent_rows) else return

    // The server spells numbers its own way, and the marks go by what she typed.
    @slip = ShownSlip { move: sent_move, typed: sent_rows, wrong: found.wrong }
    focus_on(found.wrong[0].cell)
  }

  fn use_hint(hint: ShownHint) {
    @move = hint.move
    focus_on(Cell { row: hint.move.row, column: 0 })
  }

  <form class="wide-form" key={progress.turn} on.submit={await check_step()}>
    if progress.hint is some(hint) {
      <HintNote hint={hint} role="status">
        <button type="button" autofocus on.click={use_hint(hint)}>"Use this move"</button>
      </HintNote>
    }
    <h3>"Name your move"</h3>
    <MovePicker move={edit @move} height={@height}/>
    <h3>"Type the new table"</h3>
    <div class="before-and-after">
      <Matrix label="Current table" rows={progress.rows} target={progress.hint?.target}/>
      <MoveArrow move={@move}/>
      <MatrixFrame label="New table" height={@height} width={@width} marked={@changed}>
        view cell(row, column) {
          if @changed.has(row) {
            <NumberInput
              id="entry-{row}-{column}"
              aria-label={cell_name(row, column, @width)}
              aria-invalid={is_wrong(row, column)}
              length={@entries[row][column].size}
              value={edit @entries[row][column]}
            />
          } else {
            <Number text={progress.rows[row][column]}/>
          }
        }
      </MatrixFrame>
    </div>
    <div role="alert">
      if @slip is some(last) and last.move == @move {
        <SlipNote
          heading="{last.wrong.size.with_noun("cell needs", "cells need")} another look"
          lines={advice_on(last)}
        />
      }
    </div>
    <footer>
      <button class="primary">"Check my step"</button>
      <button
        type="button"
        disabled={progress.hint is not none}
        on.click={await Server.working.ask_for_hint(id, @decision.seen)}
      >
        <Icon name={icons.lightbulb}/>
        "Give me a hint"
      </button>
    </footer>
  </form>
}

fn focus_on(cell: Cell) { Window.focus("entry-{cell.row}-{cell.column}") }

fn first_choice(height: Size) -> NamedMove {
  if height == 1 { NamedMove { kind: :scale, row: 0 } } else { NamedMove { kind: :add, row: 1 } }
}

fn entries_at_first(progress: Progress) -> Grid {
  var entries = progress.rows.map(row => row.map(_ => Text("")))
  if progress.slip is some(slip) {
    for row in slip.move.changed_rows() { entries[row] = slip.typed[row] }
  }

  entries
}

fn advice_on(slip: ShownSlip) -> List<Text> {
  width = slip.typed[0].size
  slip.wrong.map(it => "In {cell_name(it.cell.row, it.cell.column, width)}: {it.advice}")
}
