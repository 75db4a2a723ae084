// What's said about a table that has wrong cells.
import icons { Icon }
import ../../share/equations { cell_name }
import ../../src/coaching { ShownSlip }
import ./digits { WithNumbers }

pub view SlipList(slip: ShownSlip) {
  <div class="note slip">
    <Icon name={icons.circle_alert}/>
    <div>
      <strong>"{slip.wrong.size.with_noun("cell needs", "cells need")} another look"</strong>
      <ul>
        for i, wrong in slip.wrong key i {
          place = cell_name(wrong.cell.row, wrong.cell.column, slip.typed[0].size)
          <li><WithNumbers text="In {place}: {wrong.advice}"/></li>
        }
      </ul>
    </div>
  </div>
}
