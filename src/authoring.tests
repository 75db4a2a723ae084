import test_tabs { css }
import server/scenarios { anonymous }
import ./algebra/matrix { cells }
import ./helpers/accounts { invited, joined, signed_in }
import ./helpers/lecturer { as_seen, published, wording }
import ./helpers/screens { shown_table, type_table }
import ./main { play }
import ./problems

test "students see a problem only while it's published" with scenarios {
  play(() => {
    (lee, ann) = (signed_in("admin"), joined("ann"))
    id = lee.send(Server.authoring.add(wording("Warm-up", "4/2 0.5 +3; 1 1 1")))
    expect as_seen(lee, id).value.wording.rows == cells("2 1/2 3; 1 1 1")
    expect ann.send(Server.problems.list()).is_empty()
    lee.send(Server.authoring.set_published(as_seen(lee, id), true))
    expect ann.send(Server.problems.list()).map(it => it.wording.title) == ["Warm-up"]
    lee.send(Server.authoring.set_published(as_seen(lee, id), false))
    expect ann.send(Server.problems.list()).is_empty()
  })
}

test "a table that can't be set is refused, with the reason" with scenarios {
  play(() => {
    lee = signed_in("admin")
    for (table, reason) in [
      ("1 2 3; 4 five 6", "In row 2, column y, enter a number such as 3, -2/5 or 0.25."),
      ("1 2 3/0", "In row 1, right side, enter a number such as 3, -2/5 or 0.25."),
      ("1 2 3; 4 5", "Every row has to be the same length."),
      ("2; 3", "A table has 1 to 5 equations, in 1 to 5 unknowns."),
      ("2 2 3 4 5 6 7", "A table has 1 to 5 equations, in 1 to 5 unknowns."),
      ("1 2; 1 2; 1 2; 1 2; 1 2; 1 2", "A table has 1 to 5 equations, in 1 to 5 unknowns."),
      ("2 1/1234567", "Keep each numerator and denominator to 6 digits."),
      ("1 0 2; 0 1 3", "That table is already fully simplified, so there'd be nothing to do."),
    ] {
      expect lee.send(Server.authoring.add(wording("Bad", table))) fails e and e.message == reason
      expect lee.send(Server.authoring.preview(cells(table))) == Preview.refused(reason)
    }

    empty = Wording { title: "Empty", instructions: "", rows: [] }
    expect lee.send(Server.authoring.add(empty)) fails e and e.kind is :invalid
  })
}

test "a lecturer whose screen is behind can't undo, publish or delete another's edit"
    with scenarios {
  play(() => {
    (lee, (max, _)) = (signed_in("admin"), invited("max", :lecturer))
    id = lee.send(Server.authoring.add(wording("Warm-up", "2 4")))
    stale = as_seen(lee, id)
    _ = max.send(Server.authoring.update(id, Edit.of(stale.value.wording, wording("Max's", "3 6"))))
    late_edit = Edit.of(stale.value.wording, wording("Lee's", "2 4"))
    expect lee.send(Server.authoring.update(id, late_edit)) fails e
      and e.code == "changed_elsewhere"
    expect lee.send(Server.authoring.set_published(stale, true)) fails e
      and e.code == "changed_elsewhere"
    expect lee.send(Server.authoring.delete(stale)) fails e and e.code == "changed_elsewhere"
    expect as_seen(lee, id).value.wording == wording("Max's", "3 6")

    lee.send(Server.authoring.delete(as_seen(lee, id)))
    expect max.send(Server.authoring.one(id)) fails e
      and e.message == "That problem has been deleted."
  })
}

test "a student can't write problems, or have the preview solve one" with scenarios {
  play(() => {
    (lee, ann) = (signed_in("admin"), joined("ann"))
    id = published(lee, "Warm-up", "2 4")
    change = Edit.of(wording("Warm-up", "2 4"), wording("Easier", "2 2"))
    expect ann.send(Server.authoring.add(wording("Mine", "2 4"))) fails e and e.kind is :forbidden
    expect ann.send(Server.authoring.update(id, change)) fails e and e.kind is :forbidden
    expect ann.send(Server.authoring.delete(as_seen(lee, id))) fails e and e.kind is :forbidden
    expect ann.send(Server.authoring.preview(cells("2 4"))) fails e and e.kind is :forbidden
    expect anonymous().send(Server.problems.list()) fails e and e.kind is :signed_out
  })
}

// ## Through the page

test "a lecturer writes a problem, checks its answer and publishes it" with scenarios, test_tabs {
  play(() => {
    tab = signed_in("admin").open_tab("/")
    tab.click("New problem")
    tab.type("Title", "Three planes")
    expect tab.is_visible("Fill in every cell to see the equations and their solution.")
    type_table(tab, "1 0 8; 0 1 -11")
    expect tab.is_visible("That table is already fully simplified, so there'd be nothing to do.")
    tab.click("Add an unknown")
    tab.click("Add an equation")
    expect tab.texts(css("output")) == ["3 equations", "3 unknowns"]
    expect tab.value("row 1, right side") == "8" and tab.value("row 1, column z") == ""
    tab.click("Save")
    expect tab.is_visible("In row 1, column z, enter a number such as 3, -2/5 or 0.25.")

    type_table(tab, "2 1 -1 8; -3 -1 2 -11; -1 0.5 1 -3/2")
    expect tab.texts(css(".equations li"))
      == ["2x + y − z = 8", "−3x − y + 2z = −11", "−x + (1/2)y + z = −3/2"]
    expect tab.texts(css(".answer li")) == ["x = 2", "y = 3", "z = −1"]
    expect tab.is_visible("Following the hints takes 9 moves.")
    tab.click("Save")
    expect shown_table(tab, "Starting table") == "2 1 -1 8; -3 -1 2 -11; -1 1/2 1 -3/2"
    tab.click("Publish")
    expect joined("ann").send(Server.problems.list()).size == 1
  })
}

test "a problem with no solution isn't said to have a row that it hasn't"
    with scenarios, test_tabs {
  play(() => {
    lee = signed_in("admin")
    tab = lee.open_tab("/problems/{published(lee, "Parallel", "1 1 2; 2 2 5")}")
    expect shown_table(tab, "Starting table") == "1 1 2; 2 2 5"
    expect tab.texts(css(".answer li")) == ["Once simplified, row 2 says 0 = 1"]
  })
}

test "a lecturer makes a problem smaller, and then deletes it" with scenarios, test_tabs {
  play(() => {
    lee = signed_in("admin")
    tab = lee.open_tab("/problems/{published(lee, "Warm-up", "2 4 10; 3 5 13")}")
    tab.click("Edit")
    tab.click("Remove an unknown")
    tab.click("Remove an equation")
    expect tab.is_disabled("Remove an unknown") and tab.is_disabled("Remove an equation")
    tab.click("Save")
    expect shown_table(tab, "Starting table") == "2 10"
    tab.click("Delete")
    tab.click("Delete it")
    expect tab.address() == "/" and lee.send(Server.problems.list()).is_empty()
  })
}
