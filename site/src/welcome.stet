// What a visitor sees above the sign-in form.
import ../../share/notation { NamedMove }
import ./maths { Matrix, MoveArrow }

pub view Welcome() {
  <div class="welcome">
    <h1>"Row Reduction Coach"</h1>
    <p class="muted">
      "Take your own route through a system of equations. Every step is checked in exact fractions, with a hint whenever you want one."
    </p>
    <div class="before-and-after wide-only" aria-hidden="true">
      <Matrix label="Before" rows={[["1", "2", "5"], ["3", "5", "13"]]}/>
      <MoveArrow move={NamedMove { kind: :add, row: 1, other: 0, factor: "-3" }}/>
      <Matrix label="After" rows={[["1", "2", "5"], ["0", "-1", "-2"]]} marked={[1]}/>
    </div>
  </div>
}
