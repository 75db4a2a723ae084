// What the coach says about a hint, a slip or a move that it can't take.
import ../share/equations { cell_name, column_name, Grid, typeset }
import ../share/notation { NamedMove }
import ./algebra/fraction { Fraction }
import ./algebra/hints { Hint, Step }
import ./algebra/matrix { Cell, Matrix }
import ./algebra/moves { Move }
import ./attempt { max_step_digits, Refusal }
import ./typed { is_named }

pub fn named(move: Move) -> NamedMove {
  claim is_named(move, result)

  match move {
    :swap(row, other) => NamedMove { kind: :swap, row, other }
    :scale(row, factor) => NamedMove { kind: :scale, row, factor: factor.text() }
    :add(row, factor, other) => NamedMove { kind: :add, row, other, factor: factor.text() }
  }
}

pub data ShownStep { move: NamedMove, rows: Grid }

pub fn ShownStep.new(step: Step) -> ShownStep {
  ShownStep { move: named(step.move), rows: step.matrix.texts() }
}

// ## Hints

// `target` is the cell that the move is aimed at.
pub data ShownHint { move: NamedMove, reason: Text, target: Cell }

pub fn explain_hint(matrix: Matrix, hint: Hint) -> ShownHint {
  claim is_named(hint.move, result.move)

  Cell { row, column } = hint.pivot
  target = Cell { row: named(hint.move).row, column }
  place = cell_name(target.row, column, matrix.width())
  there = typeset(matrix.rows[target.row][column].text())
  reason: Text = match hint.move {
    :swap(_, other) => {
      raised = typeset(matrix.rows[other][column].text())
      "The next leading 1 belongs in {place}. This brings up the {raised} from below."
    }
    :scale(_, _) => "This turns the {there} in {place} into a leading 1."
    :add(_, _, _) => "This uses the leading 1 in row {row + 1} to clear the {there} in {place}."
  }

  ShownHint { move: named(hint.move), reason, target }
}

// ## Slips

pub data WrongCell { cell: Cell, advice: Text }

// It gives her the sum to work out again, but not its answer.
pub data ShownSlip { move: NamedMove, typed: Grid, wrong: List<WrongCell> }

pub fn explain_slip(matrix: Matrix, move: Move, typed: Matrix) -> ShownSlip {
  require move.flaw(matrix) is none, typed.has_shape_of(matrix)
  claim result.shows(matrix, move, typed)

  right = move.applied_to(matrix)
  proof move.leads_to_one_table(matrix, right, typed)
  cells = right.differences(typed)
  wrong = cells.map(cell => {
    Cell { row, column } = cell
    is_sign_slip = right.rows[row][column].negated().equals(typed.rows[row][column])
    advice = what_to_redo(matrix, move, cell) + (if is_sign_slip { " Watch the sign." } else { "" })
    WrongCell { cell, advice }
  })

  prove wrong.map(it => it.cell) == cells
  ShownSlip { move: named(move), typed: typed.texts(), wrong }
}

// Whether this has her move and her table, and marks each wrong cell once and no other cell.
pub spec fn ShownSlip.shows(self, before: Matrix, move: Move, typed: Matrix) -> Bool {
  marked = @wrong.map(it => it.cell)
  move.is_valid_for(before)
    and typed.has_shape_of(before)
    and is_named(move, @move)
    and typed.is_spelled_by(@typed)
    and marked.all_distinct(cell => cell)
    and (every cell in marked { cell.row < before.height() and cell.column < before.width() })
    and every row in 0..before.height() {
      every column in 0..before.width() {
        marked.has(Cell { row, column }) != move.gives(before, row, column, typed.rows[row][column])
      }
    }
}

fn what_to_redo(matrix: Matrix, move: Move, cell: Cell) -> Text {
  Cell { row, column } = cell
  if not move.changes(row) { return "This move leaves row {row + 1} as it was." }
  before = matrix.rows[row][column]
  match move {
    :swap(first, second) => "Copy it from row {(if row == first { second } else { first }) + 1}."
    :scale(_, factor) => "Work out {operand(factor)} × {operand(before)} again."
    :add(_, factor, source) => {
      added = matrix.rows[source][column]
      "Work out {typeset(before.text())} + {operand(factor)} × {operand(added)} again."
    }
  }
}

fn operand(number: Fraction) -> Text {
  text = typeset(number.text())
  if number.is_negative() or not number.is_whole() { "({text})" } else { text }
}

// ## Refusals

pub fn explain_refusal(refusal: Refusal) -> Text {
  match refusal {
    :invalid(:no_such_row) => "The table has no such row."
    :invalid(:swaps_with_itself) => "Choose two different rows to swap."
    :invalid(:scales_by_zero) =>
      "Multiplying by 0 would wipe out an equation. Choose another number."
    :invalid(:adds_to_itself) => "Choose two different rows. To multiply a row, scale it instead."
    :wrong_shape => "The new table has to be the same size as the old one."
    :too_long =>
      "That would leave a number of over {max_step_digits} digits. Undo a step, or take a hint."
  }
}
