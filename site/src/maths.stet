// Draws numbers, tables and equations as they'd look in a textbook.
import icons { Icon }
import ../../share/equations { column_name, Grid, typeset }
import ../../share/notation { NamedMove }
import ../../src/algebra/matrix { Cell }
import ../../src/algebra/solution { Solution }
import ../../src/coaching { ShownStep }
import ./digits { is_unbroken, WithNumbers }

// A fraction is stacked, but it's still read out and copied as 1/2.
pub view Number(text: Str) {
  (top, below) = text.cut('/')

  if below is some(bottom) {
    <span class="signed">
      if top.starts_with("-") { "−" }
      <span class="fraction">
        <span class.unbroken={is_unbroken(top)}>{top.strip_prefix("-") else top}</span>
        <span class="sr-only">"/"</span>
        <span class.unbroken={is_unbroken(bottom)}>{bottom}</span>
      </span>
    </span>
  } else {
    <span class="signed" class.unbroken={is_unbroken(text)}>{typeset(text)}</span>
  }
}

// The brackets, the headings and the bar before the last column. The caller draws each cell, and
// the rows that are `marked` are tinted.
pub view MatrixFrame(
  label: Str,
  height: Size,
  width: Size,
  marked: [Size] = [],
  cell: view(Size, Size),
) {
  <div class="matrix math">
    <table aria-label={label}>
      <thead>
        <tr>
          <td></td>
          for column in 0..width { <th scope="col">{column_name(column, width)}</th> }
        </tr>
      </thead>
      <tbody>
        for row in 0..height {
          <tr class.marked={marked.any(it => it == row)}>
            <th scope="row">"R{row + 1}"</th>
            for column in 0..width { <td>cell(row, column)</td> }
          </tr>
        }
      </tbody>
    </table>
  </div>
}

// `target` is a cell that a hint points to.
pub view Matrix(label: Str, rows: Grid, marked: [Size] = [], target: Cell? = none) {
  <MatrixFrame label={label} height={rows.size} width={rows[0].size} marked={marked}>
    view cell(row, column) {
      <span class.target={target == Cell { row, column }}><Number text={rows[row][column]}/></span>
    }
  </MatrixFrame>
}

// A phone's numeric keypad has no minus sign or slash, so this asks for the whole keyboard. It's
// made to fit text of that `length`, which not every browser can do by itself.
pub view NumberInput(length: Size, ...input) {
  <input
    class="number-input math"
    style.width="calc({length}ch + 1em)"
    autocomplete="off"
    autocapitalize="off"
    spellcheck="false"
    ...
  />
}

pub view Equations(rows: Grid) {
  <ul class="equations math" aria-label="Equations">
    for i, row in rows key i { <li><WithNumbers text={equations.equation(row)}/></li> }
  </ul>
}

pub view Answer(solution: Solution) {
  <div class="answer">
    <strong>{solution.outcome.summary}</strong>
    <ul class="math">
      for i, line in solution.lines key i { <li><WithNumbers text={line}/></li> }
    </ul>
  </div>
}

pub view MoveArrow(move: NamedMove) {
  <div class="move-arrow math">
    <span><WithNumbers text={move.symbols()}/></span>
    <Icon name={icons.move_right}/>
  </div>
}

// A chain of tables, with the move that leads to each.
pub view Route(start: Grid, steps: [ShownStep]) {
  <ol class="route">
    <li>
      <p><span class="badge">"Start"</span></p>
      <Matrix label="Table at the start" rows={start}/>
    </li>
    for i, step in steps key i {
      <li>
        <p>
          <span class="badge">"{i + 1}"</span>
          <span class="math"><WithNumbers text={step.move.symbols()}/></span>
        </p>
        <Matrix
          label="Table after step {i + 1}"
          rows={step.rows}
          marked={step.move.changed_rows()}
        />
      </li>
    }
  </ol>
}
