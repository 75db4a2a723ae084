import test_tabs { css }
import server/scenarios { becomes_true, wait }
import ./account { joined, signed_in }
import ./authoring { published, shown_table }
import ./main { play }
import ./people { invited }
import ./working { add, ann_on, scale, Solver, swap, warm_up }

test "a replay has every move, slip, hint and undo, in order" with scenarios, test_tabs {
  play(() => {
    ann = ann_on(warm_up)
    Solver(joined("bo"), ann.id).finish()
    wait(65s)
    ann.submit(swap(1, 2), "3 5 13; 2 4 10")
    wait(2h)
    ann.undo()
    _ = ann.ask()
    ann.submit(scale(1, "0.5"), "1 2 10; 3 -5 13")
    wait(24h)
    ann.submit(scale(1, "0.5"), "1 2 5; 3 5 13")

    tab = signed_in("admin").open_tab("/problems/{ann.id}")
    tab.click("Replay ann's attempt")
    expect tab.texts(css(".stats dd")) == ["2", "1", "1", "1"] and tab.is_visible("In progress")
    expect tab.texts(css(".timeline .badge")) == ["Start", "Move", "Undo", "Hint", "Slip", "Move"]
    expect tab.texts(css(".timeline small"))[2..]
      == ["2 h 1 min", "2 h 1 min", "2 h 1 min", "1 d 2 h"]
    expect tab.texts(css(".timeline small"))[1].starts_with("1:0")
    expect shown_table(tab, "Before") == warm_up and tab.is_disabled("Previous")

    tab.click("Next")
    expect tab.is_visible("Swap row 1 with row 2") and shown_table(tab, "After") == "3 5 13; 2 4 10"
    tab.click("Next")
    expect shown_table(tab, "Before") == "3 5 13; 2 4 10" and shown_table(tab, "After") == warm_up
    tab.click("Next")
    expect tab.is_visible("Multiply row 1 by 1/2.") and tab.texts(css(".target")) == ["2"]
    tab.click("Next")
    expect shown_table(tab, "After") == "1 2 10; 3 -5 13"
      and tab.texts(css(".wrong-cell")) == ["10", "−5"]
    expect tab.texts(css(".slip li")) == [
      "In row 1, right side: typed 10 instead of 5.",
      "In row 2, column y: typed −5 instead of 5.",
    ]
    tab.click("Next")
    expect shown_table(tab, "Before") == warm_up and shown_table(tab, "After") == "1 2 5; 3 5 13"
    expect tab.is_disabled("Next") and not tab.is_visible("The table is now fully simplified.")

    ann.submit(add("-3", 1, to: 2), "1 2 5; 0 -1 -2")
    expect becomes_true(15s, () => tab.is_visible("6 of 7"))
    tab.click(css(".timeline li:nth-child(3) button"))
    expect tab.is_visible("Undid the last step") and tab.is_visible("3 of 7")
  })
}

test "a replay plays to its end, and can be paused" with scenarios, test_tabs {
  play(() => {
    ann = ann_on("2 4")
    ann.finish()
    tab = signed_in("admin").open_tab("/problems/{ann.id}")
    tab.click("Replay ann's attempt")
    tab.click("Play")
    wait(3s)
    tab.click("Pause")
    wait(10s)
    expect tab.is_visible("2 of 3") and not tab.is_visible("The table is now fully simplified.")
    tab.click("Play")
    wait(10s)
    expect tab.is_visible("3 of 3") and tab.is_visible("The table is now fully simplified.")
    tab.click("Play")
    expect tab.is_visible("1 of 3")
  })
}

test "only a lecturer can open a replay, and only while they are one" with scenarios, test_tabs {
  play(() => {
    (admin, (ann, ann_id), (max, max_id)) =
      (signed_in("admin"), invited("ann"), invited("max", :lecturer))
    id = published(max, "Warm-up", warm_up)
    watching = Server.replay.one(id, ann_id)
    expect max.send(watching) fails e and e.message == "That student hasn't started this problem."
    _ = Solver(ann, id)
    expect max.send(watching).frames.size == 1

    admin.send(Server.people.set_role(max_id, :student))
    expect signed_in("max").send(watching) fails e and e.kind is :forbidden
    tab = joined("bo").open_tab("/problems/{id}/attempts/{ann_id}")
    expect tab.is_visible("Go to the problems") and not tab.screen().contains("ann")
  })
}
