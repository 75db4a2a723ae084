// What the coach says of a hint, a slip or a finish, both on her worksheet and in the replay.
import icons { Icon }
import ../../src/coaching { ShownHint }
import ./digits { WithNumbers }

// Its children are its buttons.
pub view HintNote(hint: ShownHint, children: view(), ...div) {
  <div class="note hint" ...>
    <Icon name={icons.lightbulb}/>
    <div>
      <strong><WithNumbers text="{hint.move.sentence()}."/></strong>
      <p><WithNumbers text={hint.reason}/></p>
    </div>
    children()
  </div>
}

// It has a line for each wrong cell.
pub view SlipNote(heading: Str, lines: [Text]) {
  <div class="note slip">
    <Icon name={icons.circle_alert}/>
    <div>
      <strong>{heading}</strong>
      <ul>
        for i, line in lines key i { <li><WithNumbers text={line}/></li> }
      </ul>
    </div>
  </div>
}

pub view FinishNote(heading: Str, children: view(), ...div) {
  <div class="note done" ...>
    <Icon name={icons.circle_check}/>
    <div><strong>{heading}</strong> children()</div>
  </div>
}
