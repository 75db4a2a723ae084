import calls { Edit }
import tasks
import test_tabs { BrowserTab, css }
import server/scenarios { becomes_true, kill, start, wait }
import ./algebra/matrix { cells, matrix_of }
import ./authoring
import ./helpers/accounts { invited, joined, signed_in }
import ./helpers/lecturer { published, wording }
import ./helpers/screens { shown_table, take_step, type_table }
import ./helpers/student { add, ann_on, scale, Solver, swap, warm_up }
import ./main { play }
import ./people
import ./results

test "hints finish a problem from wherever her own moves, slips and undos have left her"
    with scenarios {
  play(() => {
    ann = ann_on(warm_up)
    ann.submit(scale(2, "-1.5"), "2 4 10; -4.5 -15/2 -39/2")
    ann.submit(add("7", 1, to: 2), "2 4 10; 0 0 0")
    ann.submit(swap(1, 2), "-9/2 -15/2 -39/2; 2 4 10")
    ann.submit(scale(2, "1/2"), "-9/2 -15/2 -39/2; 1 2 5")
    ann.undo()
    expect ann.progress().rows == cells("-9/2 -15/2 -39/2; 2 4 10")
    expect ann.progress().solution is none and ann.progress().hint is none

    ann.finish()
    done = ann.progress()
    expect done.rows == cells("1 0 1; 0 1 2") and done.solution?.lines == ["x = 1", "y = 2"]
    expect done.tally == Tally { moves: 7, slips: 1, hints: 4, undos: 1 } and done.steps.size == 6
    expect ann.undo() fails e and e.message == "You've already finished this problem."
    expect ann.submit(swap(1, 2), "0 1 2; 1 0 1") fails e and e.message.contains("already finished")
  })
}

test "what can't be checked is explained, and isn't counted as a slip" with scenarios {
  play(() => {
    ann = ann_on(warm_up)
    for (move, table, reason) in [
      (scale(1, "0"), "0 0 0; 3 5 13", "Multiplying by 0 would wipe out an equation."),
      (add("-1", 1, to: 1), "0 0 0; 3 5 13", "Choose two different rows."),
      (swap(2, 2), warm_up, "Choose two different rows to swap."),
      (swap(1, 3), warm_up, "The table has no such row."),
      (scale(1, "half"), "1 2 5; 3 5 13", "For the multiplier, enter a number"),
      (scale(1, "1/2"), "1 two 5; 3 5 13", "In row 1, column y, enter a number"),
      (scale(1, "1/2"), "1 2 5", "The new table has to be the same size"),
      (scale(1, "9".repeat(300)), warm_up, "That would leave a number of over 300 digits."),
    ] {
      expect ann.submit(move, table) fails e and e.message.starts_with(reason)
    }

    expect ann.undo() fails e and e.message == "There's no step to undo."
    expect ann.progress().tally == Tally {}
    expect joined("bo").send(ann.submitting(swap(1, 2), "3 5 13; 2 4 10")) fails e
      and e.message == "Start the problem first."
  })
}

test "the same hint or slip counts once at a step, and again at the next" with scenarios {
  play(() => {
    ann = ann_on(warm_up)
    for _ in 0..2 {
      _ = ann.ask()
      ann.submit(swap(1, 2), warm_up)
    }

    expect ann.progress().tally == Tally { slips: 1, hints: 1 }
    ann.submit(scale(1, "1"), warm_up)
    expect ann.progress().hint is none and ann.progress().slip is none
    _ = ann.ask()
    expect ann.progress().tally == Tally { moves: 1, slips: 1, hints: 2 }
  })
}

test "a hint is known past the limit on digits, however she spells its multiplier" {
  longest = "9".repeat(attempt.max_step_digits)
  matrix = matrix_of("1/{longest} 2")
  rows = cells("1 1{longest[1..]}8")
  factor = each(longest, "+{longest}.0", "-{longest}/-1", "{longest}00/100")
  expect judge_typed(matrix, scale(1, factor), rows) is :moved(_, _)
  expect judge_typed(matrix, scale(1, "{longest}0"), rows) fails e
    and e.message.contains("300 digits")
}

test "a hinted swap is taken past the limit on digits, whichever row she names first"
    with scenarios {
  play(() => {
    longest = "9".repeat(attempt.max_step_digits)
    ann = ann_on("1 0 0 0; 0 0 1 2; 0 1 0 3")
    ann.submit(scale(1, "1/{longest}"), "1/{longest} 0 0 0; 0 0 1 2; 0 1 0 3")
    ann.submit(add("1", 2, to: 1), "1/{longest} 0 1 2; 0 0 1 2; 0 1 0 3")
    top: Text = "1 0 {longest} 1{longest[1..]}8"
    ann.submit(ann.ask().move, "{top}; 0 0 1 2; 0 1 0 3")
    expect ann.ask().move == swap(2, 3)
    ann.submit(swap(3, 2), "{top}; 0 1 0 3; 0 0 1 2")
    expect ann.progress().tally == Tally { moves: 4, hints: 2 }
  })
}

test "the same slip counts once, however she spells it" with scenarios {
  play(() => {
    ann = ann_on(warm_up)
    ann.submit(scale(1, "1/2"), "1 2 1/4; 3 5 13")
    ann.submit(scale(1, "0.5"), "2/2 2.0 .25; 3 5 26/2")
    expect ann.progress().tally == Tally { slips: 1 }
  })
}

test "while she's a lecturer her attempt is kept as it was, and she can finish it afterward"
    with scenarios {
  play(() => {
    (lee, (client, ann_id)) = (signed_in("admin"), invited("ann"))
    ann = Solver(client, published(lee, "Warm-up", warm_up))
    ann.submit(scale(1, "1/2"), "1 2 5; 3 5 13")
    lee.send(Server.people.set_role(ann_id, :lecturer))
    expect Solver { ..ann, client: signed_in("ann") }.ask() fails e
      and e.message == "Only students can work on a problem."
    [line] = lee.send(Server.results.report(ann.id)).students else panic("she's still listed")
    expect line.status.label == "In progress" and line.moves == 1

    lee.send(Server.people.set_role(ann_id, :student))
    again = Solver { ..ann, client: signed_in("ann") }
    expect again.progress().rows == cells("1 2 5; 3 5 13")
    again.finish()
    expect again.progress().solution?.lines == ["x = 1", "y = 2"]
    expect again.progress().tally == Tally { moves: 4, hints: 3 }
  })
}

test "of two moves sent at once, one is taken and the other isn't marked wrong" with scenarios {
  play(() => {
    ann = ann_on(warm_up)
    moves = [
      ann.submitting(swap(1, 2), "3 5 13; 2 4 10"),
      ann.submitting(scale(1, "2"), "4 8 20; 3 5 13"),
    ]
    replies = simulate(only: [], () => tasks.map_index(2, i => ann.client.post_call(moves[i])))
    expect replies.count(reply => reply.contains("has changed in another window")) == 1
    expect ann.progress().tally == Tally { moves: 1 }
  })
}

test "a late undo or hint is refused, even if the table looks the same again" with scenarios {
  play(() => {
    ann = ann_on(warm_up)
    ann.submit(swap(1, 2), "3 5 13; 2 4 10")
    stale = Seen.of(ann.progress().turn)
    ann.undo()
    ann.submit(swap(1, 2), "3 5 13; 2 4 10")
    expect ann.client.send(Server.working.undo(ann.id, stale)) fails e
      and e.code == "changed_elsewhere"
    expect ann.client.send(Server.working.ask_for_hint(ann.id, stale)) fails e
      and e.code == "changed_elsewhere"
  })
}

test "a step is saved once, even if the server crashes or its disk fails" with scenarios {
  play(() => {
    ann = ann_on(warm_up)
    step = ann.submitting(scale(1, "1/3"), "2/3 4/3 10/3; 3 5 13")
    same_call = ann.client.with_header("idempotency-key", "first-step")
    _ = simulate(() => same_call.post_call(step))
    expect same_call.send(step) is none
    kill()
    start([])
    expect ann.progress().tally == Tally { moves: 1 }
    expect ann.progress().rows == cells("2/3 4/3 10/3; 3 5 13")
  })
}

// ## Through the page

fn is_marked(tab: BrowserTab, cell: Str) -> Bool { tab.attribute(cell, "aria-invalid") == "true" }

test "a student solves a problem her own way" with scenarios, test_tabs {
  play(() => {
    id = published(signed_in("admin"), "Warm-up", warm_up)
    tab = joined("ann").open_tab("/work/{id}")
    expect tab.texts(css(".equations li")) == ["2x + 4y = 10", "3x + 5y = 13"]
    tab.click("Start")
    take_step(tab, add("-1", 1, to: 2), "; 1 1 3")
    take_step(tab, swap(1, 2), "1 1 3; 2 4 10")
    take_step(tab, scale(2, "1/3"), "; 2/3 4/3 10/3")
    expect tab.is_visible("Step 4") and shown_table(tab, "Current table") == "1 1 3; 2/3 4/3 10/3"
    expect tab.is_visible("Step 3 is right")
    tab.click("Undo step 3")
    expect tab.is_visible("Step 3") and shown_table(tab, "Current table") == "1 1 3; 2 4 10"
    take_step(tab, add("-2", 1, to: 2), "; 0 2 4")
    take_step(tab, add("-0.5", 2, to: 1), "1 0 1;")
    take_step(tab, scale(2, ".5"), "; 0 1 2")

    expect tab.is_visible("You made 6 moves, with 0 slips and 0 hints.")
    expect tab.texts(css(".answer li")) == ["x = 1", "y = 2"]
      and not tab.is_visible("Check my step")
    expect tab.texts(css(".route p .math"))
      == ["R2 → R2 − R1", "R1 ↔ R2", "R2 → R2 − 2R1", "R1 → R1 − (1/2)R2", "R2 → (1/2)R2"]
    expect shown_table(tab, "Table after step 3") == "1 1 3; 0 2 4"
  })
}

test "just the wrong cells are marked, until she changes them" with scenarios, test_tabs {
  play(() => {
    ann = ann_on(warm_up)
    tab = ann.client.open_tab("/work/{ann.id}")
    take_step(tab, add("-1.5", 1, to: 2), "; 0.0 1 -3")
    expect tab.is_visible("2 cells need another look")
    expect tab.texts(css(".slip li")) == [
      "In row 2, column y: Work out 5 + (−3/2) × 4 again. Watch the sign.",
      "In row 2, right side: Work out 13 + (−3/2) × 10 again.",
    ]
    expect not is_marked(tab, "row 2, column x") and is_marked(tab, "row 2, column y")
    expect tab.is_focused("row 2, column y")
    tab.type("row 2, column y", "-1")
    expect not is_marked(tab, "row 2, column y") and is_marked(tab, "row 2, right side")
    tab.click("Check my step")

    phone = ann.client.open_tab("/work/{ann.id}", browser: "phone")
    expect phone.is_visible("1 cell needs another look") and is_marked(phone, "row 2, right side")
    phone.type("Multiplier", "-2")
    expect phone.count(css(".slip")) == 0 and not is_marked(phone, "row 2, right side")
    phone.type("Multiplier", "-3/2")
    phone.type("row 2, right side", "-2")
    phone.click("Check my step")
    expect shown_table(phone, "Current table") == "2 4 10; 0 -1 -2"
    expect becomes_true(15s, () => tab.is_visible("Step 2"))
    expect tab.count(css(".slip")) == 0 and tab.value("row 2, column y") == ""
  })
}

test "she comes back to the last slip that was counted, and not to a repeat of an earlier one"
    with scenarios, test_tabs {
  play(() => {
    ann = ann_on(warm_up)
    tab = ann.client.open_tab("/work/{ann.id}")
    for (row, wrong) in [
      ("1 2 6", "row 1, right side"),
      ("1 3 5", "row 1, column y"),
      ("1 2 6", "row 1, right side"),
    ] {
      take_step(tab, scale(1, "1/2"), row)
      expect tab.is_visible("1 cell needs another look") and is_marked(tab, wrong)
    }

    expect ann.progress().tally == Tally { slips: 2 }
    afresh = ann.client.open_tab("/work/{ann.id}", browser: "phone")
    expect ["column x", "column y", "right side"].map(it => afresh.value("row 1, {it}"))
      == ["1", "3", "5"]
    expect afresh.texts(css(".slip li")) == ["In row 1, column y: Work out (1/2) × 4 again."]
  })
}

test "a hint names a move, and leaves the arithmetic to her" with scenarios, test_tabs {
  play(() => {
    ann = ann_on("1 2 5; 3 5 13")
    tab = ann.client.open_tab("/work/{ann.id}")
    expect tab.count(css(".hint")) == 0
    tab.click("Give me a hint")
    tab.reload()
    expect tab.is_visible("Add −3 times row 1 to row 2.") and tab.texts(css(".target")) == ["3"]
    tab.click("Swap rows")
    tab.click("Use this move")
    expect tab.is_visible("R2 → R2 − 3R1") and tab.value("row 2, column x") == ""
    expect tab.is_focused("row 2, column x") and tab.texts(css(".marked th")) == ["R2"]
    type_table(tab, "; 0 -1 -2")
    tab.click("Check my step")
    expect tab.is_visible("Step 2") and tab.count(css(".hint")) == 0
  })
}

test "once her record is full, slips are still marked and the hints still finish it"
    with scenarios, test_tabs {
  set_time_limit(2m)
  play(() => {
    ann = ann_on("2 0 0 0 0 4; 0 1 0 0 0 3; 0 0 1 0 0 0; 0 0 0 1 0 0; 0 0 0 0 1 0")
    (rest, long) = ("0 0 1 0 0 0; 0 0 0 1 0 0; 0 0 0 0 1 0", "7".repeat(9_990))
    ann.submit(scale(1, "2"), "4 0 0 0 0 8; 0 1 0 0 0 3; {rest}")
    for count in 10..28 {
      rows = List.filled(5, List.filled(6, Text("{long}{count}")))
      _ = ann.client.send(Server.working.submit(ann.id, Seen.of(1), swap(1, 2), rows))
    }

    refusal = "This attempt is too long to take more. Follow the hints to finish it."
    expect ann.undo() fails e and e.message == refusal
    tab = ann.client.open_tab("/work/{ann.id}")
    take_step(tab, scale(1, "2"), "8 0 0 0 0 16")
    expect tab.is_visible(refusal)
    tab.click("Give me a hint")
    take_step(tab, scale(1, "0.25"), "1 0 0 0 0 3")
    expect tab.texts(css(".slip li")) == ["In row 1, right side: Work out (1/4) × 8 again."]
    take_step(tab, scale(1, "0.25"), "1 0 0 0 0 2")
    expect tab.is_visible("You made 2 moves, with 17 slips and 1 hint.")
  })
}

test "a refusal keeps what she typed, and a lost reply doesn't repeat a step"
    with scenarios, test_tabs {
  play(() => {
    ann = ann_on("2 4")
    tab = ann.client.open_tab("/work/{ann.id}")
    expect not tab.is_visible("Swap rows")
    take_step(tab, scale(1, "0"), "4 8")
    expect tab.is_visible("Multiplying by 0 would wipe out an equation. Choose another number.")
    tab.type("Multiplier", "2")
    tab.set_network(each(:lost_request(1), :lost_reply(1), :repeat(5s)))
    tab.click("Check my step")
    wait(45s)
    expect shown_table(tab, "Current table") == "4 8" and ann.progress().tally == Tally { moves: 1 }
  })
}

test "she's asked to read a problem again if it changes as she starts" with scenarios, test_tabs {
  play(() => {
    lee = signed_in("admin")
    id = published(lee, "Warm-up", "2 4")
    tab = joined("ann").open_tab("/work/{id}")
    tab.set_network(:late_request(2s))
    tab.click("Start")
    _ = lee.send(
      Server.authoring.update(id, Edit.of(wording("Warm-up", "2 4"), wording("Warm-up", "2 6")))
    )
    expect becomes_true(15s, () => tab.screen().contains("has just changed this problem"))
    tab.set_network(:ok)
    wait(15s)
    tab.click("Start")
    expect shown_table(tab, "Current table") == "2 6"
  })
}
