// One moment of a replay: the table that the student was looking at, and what she did.
import icons { Icon }
import ../../share/equations { cell_name, Grid, typeset }
import ../../src/algebra/matrix { Cell }
import ../../src/coaching { ShownSlip }
import ../../src/replay { Frame }
import ./coach_notes { FinishNote, HintNote, SlipNote }
import ./digits { WithNumbers }
import ./maths { Matrix, MatrixFrame, MoveArrow, Number }

pub view FrameView(frame: Frame, is_finish: Bool) {
  match frame.happening {
    :started => {
      <h2>"Started the problem"</h2>
      <Matrix label="Before" rows={frame.before}/>
    }
    :moved(step) => {
      <h2><WithNumbers text={step.move.sentence()}/></h2>
      <div class="before-and-after">
        <Matrix label="Before" rows={frame.before}/>
        <MoveArrow move={step.move}/>
        <Matrix label="After" rows={step.rows} marked={step.move.changed_rows()}/>
      </div>
    }
    :slipped(slip, right) => <Slip before={frame.before} slip={slip} right={right}/>
    :hinted(hint) => {
      <h2>"Asked for a hint"</h2>
      <Matrix label="Before" rows={frame.before} target={hint.target}/>
      <HintNote hint={hint}/>
    }
    :undid(back_to) => {
      <h2>"Undid the last step"</h2>
      <div class="before-and-after">
        <Matrix label="Before" rows={frame.before}/>
        <Icon name={icons.move_right}/>
        <Matrix label="After" rows={back_to}/>
      </div>
    }
  }
  if is_finish { <FinishNote heading="The table is now fully simplified."/> }
}

view Slip(before: Grid, slip: ShownSlip, right: Grid) {
  <h2><WithNumbers text={slip.move.sentence()}/></h2>
  <div class="before-and-after">
    <Matrix label="Before" rows={before}/>
    <MoveArrow move={slip.move}/>
    <MatrixFrame
      label="After"
      height={before.size}
      width={before[0].size}
      marked={slip.move.changed_rows()}
    >
      view cell(row, column) {
        <span class.wrong-cell={slip.wrong.any(it => it.cell == Cell { row, column })}>
          <Number text={slip.typed[row][column]}/>
        </span>
      }
    </MatrixFrame>
  </div>
  <SlipNote
    heading="{slip.wrong.size.with_noun("cell was", "cells were")} wrong"
    lines={corrections(slip, right)}
  />
}

fn corrections(slip: ShownSlip, right: Grid) -> List<Text> {
  slip.wrong.map(wrong => {
    Cell { row, column } = wrong.cell
    (typed, expected) = (typeset(slip.typed[row][column]), typeset(right[row][column]))
    "In {cell_name(row, column, right[0].size)}: typed {typed} instead of {expected}."
  })
}
