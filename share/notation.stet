// A move as a student names it, and the ways of writing one down.
import ./equations { typeset, with_term }

pub table MoveKind | label: Str {
  swap             | "Swap rows"
  scale            | "Scale a row"
  add              | "Add a multiple"
}

// `row` is the one that changes, and `other` is swapped with it or added to it. They count from 0.
// A swap doesn't use `factor`, and scaling doesn't use `other`.
pub data NamedMove { kind: MoveKind, row: Size, other: Size = 0, factor: Text = "" }

pub fn NamedMove.changed_rows(self) -> List<Size> {
  if @kind is :swap { [@row, @other] } else { [@row] }
}

// As a textbook has it. The factor may be as it was typed, and is k until there is one.
pub fn NamedMove.symbols(self) -> Text {
  (target, source): (Text, Text) = ("R{@row + 1}", "R{@other + 1}")
  typed = @factor.trim().replace("−", "-")
  multiplier: Str = if typed.is_empty() { "k" } else { typed.strip_prefix("+") else typed }
  match @kind {
    :swap => "{target} ↔ {source}"
    :scale => "{target} → {with_term("", multiplier, target)}"
    :add => "{target} → {with_term(target, multiplier, source)}"
  }
}

pub fn NamedMove.sentence(self) -> Text {
  match @kind {
    :swap => "Swap row {@row + 1} with row {@other + 1}"
    :scale => "Multiply row {@row + 1} by {typeset(@factor)}"
    :add => "Add {typeset(@factor)} times row {@other + 1} to row {@row + 1}"
  }
}

test "each kind of move is written both ways" {
  swap = NamedMove { kind: :swap, row: 0, other: 2 }
  expect swap.symbols() == "R1 ↔ R3" and swap.sentence() == "Swap row 1 with row 3"
  scale = NamedMove { kind: :scale, row: 1, factor: "-1/2" }
  expect scale.symbols() == "R2 → −(1/2)R2" and scale.sentence() == "Multiply row 2 by −1/2"
  add = NamedMove { kind: :add, row: 1, other: 0, factor: "-3" }
  expect add.symbols() == "R2 → R2 − 3R1" and add.sentence() == "Add −3 times row 1 to row 2"
}

test "a factor is shown while it's being typed" {
  (factor, symbols) = each(("", "R2 → R2 + kR1"), (" +1", "R2 → R2 + R1"), ("−2", "R2 → R2 − 2R1"))
  expect NamedMove { kind: :add, row: 1, factor }.symbols() == symbols
}
