import server/scenarios { TestClient, anonymous }
import ./account { joined, signed_in }
import ./algebra/matrix { cells }
import ./main { play }
import ./people { invited }
import ./problems

pub fn wording(title: state.Title, table: Str) -> Wording {
  Wording { title, instructions: "", rows: cells(table) }
}

pub fn as_seen(lecturer: TestClient, id: Str) -> Seen<ManagedProblem> {
  Seen.of(lecturer.send(Server.authoring.one(id)))
}

// Adds a problem and publishes it. Returns its id.
pub fn published(lecturer: TestClient, title: state.Title, table: Str) -> Text {
  id = lecturer.send(Server.authoring.add(wording(title, table)))
  lecturer.send(Server.authoring.set_published(as_seen(lecturer, id), true))
  id
}

test "students see a problem only while it's published" with scenarios {
  play(() => {
    (lee, ann) = (signed_in("admin"), joined("ann"))
    id = lee.send(Server.authoring.add(wording("Warm-up", "4/2 0.5 +3; 1 1 1")))
    expect as_seen(lee, id).value.wording.rows == cells("2 1/2 3; 1 1 1")
    expect ann.send(Server.problems.list()).is_empty()
    lee.send(Server.authoring.set_published(as_seen(lee, id), true))
    expect ann.send(Server.problems.list()).map(it => it.title) == ["Warm-up"]
    lee.send(Server.authoring.set_published(as_seen(lee, id), false))
    expect ann.send(Server.problems.list()).is_empty()
  })
}

test "a table that can't be set is refused, with the reason" with scenarios {
  play(() => {
    lee = signed_in("admin")
    for (table, reason) in [
      ("1 2 3; 4 five 6", "In row 2, column y, enter a number such as 3, -2/5 or 0.25."),
      ("1 2 3/0", "In row 1, right side, enter a number such as 3, -2/5 or 0.25."),
      ("1 2 3; 4 5", "Every row has to be the same length."),
      ("2; 3", "A table has 1 to 5 equations, in 1 to 5 unknowns."),
      ("2 2 3 4 5 6 7", "A table has 1 to 5 equations, in 1 to 5 unknowns."),
      ("1 2; 1 2; 1 2; 1 2; 1 2; 1 2", "A table has 1 to 5 equations, in 1 to 5 unknowns."),
      ("2 1/1234567", "Keep each numerator and denominator to 6 digits."),
      ("1 0 2; 0 1 3", "That table is already fully simplified, so there'd be nothing to do."),
    ] {
      expect lee.send(Server.authoring.add(wording("Bad", table))) fails e and e.message == reason
      expect lee.send(Server.authoring.preview(cells(table))) is none
    }

    empty = Wording { title: "Empty", instructions: "", rows: [] }
    expect lee.send(Server.authoring.add(empty)) fails e and e.kind is :invalid
  })
}

test "a lecturer whose screen is behind can't undo, publish or delete another's edit"
    with scenarios {
  play(() => {
    (lee, (max, _)) = (signed_in("admin"), invited("max", :lecturer))
    id = lee.send(Server.authoring.add(wording("Warm-up", "2 4")))
    stale = as_seen(lee, id)
    _ = max.send(Server.authoring.update(id, Edit.of(stale.value.wording, wording("Max's", "3 6"))))
    late_edit = Edit.of(stale.value.wording, wording("Lee's", "2 4"))
    expect lee.send(Server.authoring.update(id, late_edit)) fails e
      and e.code == "changed_elsewhere"
    expect lee.send(Server.authoring.set_published(stale, true)) fails e
      and e.code == "changed_elsewhere"
    expect lee.send(Server.authoring.delete(stale)) fails e and e.code == "changed_elsewhere"
    expect as_seen(lee, id).value.wording == wording("Max's", "3 6")

    lee.send(Server.authoring.delete(as_seen(lee, id)))
    expect max.send(Server.authoring.one(id)) fails e
      and e.message == "That problem has been deleted."
  })
}

test "a student can't write problems, or have the preview solve one" with scenarios {
  play(() => {
    (lee, ann) = (signed_in("admin"), joined("ann"))
    id = published(lee, "Warm-up", "2 4")
    change = Edit.of(wording("Warm-up", "2 4"), wording("Easier", "2 2"))
    expect ann.send(Server.authoring.add(wording("Mine", "2 4"))) fails e and e.kind is :forbidden
    expect ann.send(Server.authoring.update(id, change)) fails e and e.kind is :forbidden
    expect ann.send(Server.authoring.delete(as_seen(lee, id))) fails e and e.kind is :forbidden
    expect ann.send(Server.authoring.preview(cells("2 4"))) fails e and e.kind is :forbidden
    expect anonymous().send(Server.problems.list()) fails e and e.kind is :signed_out
  })
}
