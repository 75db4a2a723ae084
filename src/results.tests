import test_tabs { BrowserTab, css }
import server/scenarios { becomes_true, wait }
import ./authoring
import ./helpers/accounts { invited, joined, signed_in }
import ./helpers/lecturer { published, wording }
import ./helpers/screens { shown_table }
import ./helpers/student { scale, Solver, swap, warm_up }
import ./main { play }
import ./people

test "a lecturer sees who has finished, and how each of them got on" with scenarios, test_tabs {
  play(() => {
    lee = signed_in("admin")
    id = published(lee, "Warm-up", warm_up)
    _ = lee.send(Server.authoring.add(wording("Next week", "1 2 3 4; 5 6 7 8")))
    (_, _, _) = (joined("di"), joined("ed"), invited("max", :lecturer))
    (cy, bo, ann) = (Solver(joined("cy"), id), Solver(joined("bo"), id), Solver(joined("ann"), id))
    bo.submit(swap(1, 2), warm_up)
    bo.submit(scale(1, "2"), warm_up)
    bo.submit(swap(1, 2), "3 5 13; 2 4 10")
    wait(2h)
    ann.finish()
    wait(5m)

    tab = lee.open_tab("/")
    expect tab.texts(css("tbody td")) == [
      "Warm-up", "2 equations, 2 unknowns", "Published", "3", "1 of 5",
      "Next week", "2 equations, 3 unknowns", "Hidden", "0", "0 of 5",
    ]
    bar = css("tr:first-child progress")
    expect tab.attribute(bar, "value") == "1" and tab.attribute(bar, "max") == "5"
    tab.click("Warm-up")
    expect tab.texts(css(".stats dt")) == ["Finished", "In progress", "Not started"]
    expect tab.texts(css(".stats dd")) == ["1", "2", "2"]
    expect column(tab, 1).map(text => text[..2]) == ["an", "bo", "cy", "di", "ed"]
    expect column(tab, 2)
      == ["Finished", "In progress", "In progress", "Not started", "Not started"]
    expect column(tab, 3) == ["4", "1", "0", "", ""] and column(tab, 4) == ["0", "2", "0", "", ""]
    expect column(tab, 5) == ["4", "0", "0", "", ""]
    expect column(tab, 6) == ["5 minutes ago", "2 hours ago", "2 hours ago", "", ""]
    expect tab.texts(css(".answer li")) == ["x = 1", "y = 2"]
    expect shown_table(tab, "Table after step 2") == "1 2 5; 0 -1 -2"

    cy.finish()
    expect becomes_true(15s, () => tab.texts(css(".stats dd")) == ["2", "1", "2"])
  })
}

fn column(tab: BrowserTab, number: Int) -> List<Text> {
  tab.texts(css(".class-list tbody tr > :nth-child({number})"))
}

test "a student's own list shows just her own progress" with scenarios, test_tabs {
  play(() => {
    (lee, ann) = (signed_in("admin"), joined("ann"))
    Solver(ann, published(lee, "First", "2 4")).finish()
    _ = Solver(ann, published(lee, "Second", "3 6"))
    Solver(joined("bo"), published(lee, "Third", "4 8")).finish()
    tab = ann.open_tab("/")
    expect tab.texts(css(".problems h2")) == ["First", "Second", "Third"]
    expect tab.texts(css(".problems .equations")) == ["2x = 4", "3x = 6", "4x = 8"]
    expect tab.texts(css(".problems .badge")) == ["Finished", "In progress", "Not started"]
    expect tab.is_visible("You've finished 1 of 3.") and not tab.is_visible("New problem")
    tab.click("Second")
    expect shown_table(tab, "Current table") == "3 6"
    expect ann.send(Server.results.overview()) fails e and e.kind is :forbidden
  })
}

test "someone who has left is listed only where they made an attempt" with scenarios {
  play(() => {
    (lee, (ann, ann_id)) = (signed_in("admin"), invited("ann"))
    Solver(ann, published(lee, "First", "2 4")).finish()
    _ = published(lee, "Second", "3 6")
    lee.send(Server.people.set_disabled(ann_id, true))
    expect lee.send(Server.results.overview()).map(it => (it.finished, it.students))
      == [(1, 1), (0, 0)]
  })
}
