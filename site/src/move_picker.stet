// Where a student names her move, by filling in a sentence.
import ../../share/notation { MoveKind, NamedMove }
import ./maths { NumberInput }

pub view MovePicker(edit move: NamedMove, height: Size) {
  <div class="segmented" role="group" aria-label="Kind of move">
    for kind in MoveKind.all if height > 1 or kind is :scale {
      <button type="button" aria-pressed={@move.kind == kind} on.click={@move.kind = kind}>
        {kind.label}
      </button>
    }
  </div>
  <div class="sentence">
    match @move.kind {
      :swap => {
        "Swap"
        <RowSelect label="Row to change" row={edit @move.row} height={height}/>
        "with"
        <RowSelect label="Other row" row={edit @move.other} height={height}/>
      }
      :scale => {
        "Multiply"
        <RowSelect label="Row to change" row={edit @move.row} height={height}/>
        "by"
        <Multiplier factor={edit @move.factor}/>
      }
      :add => {
        "Add"
        <Multiplier factor={edit @move.factor}/>
        "times"
        <RowSelect label="Other row" row={edit @move.other} height={height}/>
        "to"
        <RowSelect label="Row to change" row={edit @move.row} height={height}/>
      }
    }
  </div>
}

view Multiplier(edit factor: Text) {
  <NumberInput aria-label="Multiplier" placeholder="k" length={@factor.size} value={edit @factor}/>
}

view RowSelect(label: Str, edit row: Size, height: Size) {
  <select aria-label={label} value={edit @row}>
    for choice in 0..height { <option value={choice}>"row {choice + 1}"</option> }
  </select>
}
