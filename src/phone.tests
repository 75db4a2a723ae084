// Two tables that are too wide for a phone, whose numbers have to stay in one piece.
import test_tabs { BrowserTab, css }
import server/scenarios
import ./helpers/accounts { signed_in }
import ./helpers/screens { shown_table, take_step }
import ./helpers/student { add, ann_on }
import ./main { play }
import ./results

// One line of a table is at most 26 pixels high on a phone, and one of a fraction is 17 with its
// bar.
fn expect_whole_numbers(tab: BrowserTab) {
  for (selector, line_height) in [
    (".matrix .signed:not(:has(.fraction))", 26.0),
    (".fraction > :not(.sr-only)", 17.0),
    (".answer li", 28.0),
  ] {
    if tab.count(css(selector)) == 0 { continue }
    expect tab.bounding_boxes(css(selector)).all(box => box.height <= line_height)
  }

  expect not tab.overflows_horizontally(css("html"))
}

// Whether the frame of her table has a line of words below it.
fn says_there_is_more(tab: BrowserTab) -> Bool {
  table = `table[aria-label="Current table"]`
  tab.bounding_box(css(".matrix:has({table})")).height > tab.bounding_box(css(table)).height + 20.0
}

test "a six-digit number stays on one line, and she can reach every box" with scenarios, test_tabs {
  play(() => {
    ann = ann_on(
      "2 1 1 1 1 -155000; 1 2 1 1 1 140000; 1 1 2 1 1 98000; 1 1 1 2 1 110000; 1 1 1 1 2 87500"
    )
    tab = ann.client.open_tab("/work/{ann.id}")
    tab.resize(each(390, 320), 800)
    expect tab.texts(css("tbody tr:first-child td:last-child")) == ["−155000", "−155000"]
    expect_whole_numbers(tab)
    expect says_there_is_more(tab)
    take_step(tab, add("-1/2", 1, to: 2), "; 0 3/2 1/2 1/2 1/2 217500")
    expect shown_table(tab, "Current table").contains("; 0 3/2 1/2 1/2 1/2 217500;")
    expect_whole_numbers(tab)
    tab.resize(1_280, 800)
    expect not says_there_is_more(tab)
  })
}

test "no fraction is split in her working, her answer or the replay" with scenarios, test_tabs {
  set_time_limit(2m)
  play(() => {
    ann = ann_on(
      "3 -12 125 7 -48 1250; 2 15 -7 11 24 -360; 5 1 -14 9 13 75; -4 7 21 -16 3 108; 6 -5 2 18 -25 -42"
    )
    for _ in 1..11 { ann.follow_hint() }
    _ = ann.ask()
    tab = ann.client.open_tab("/work/{ann.id}")
    tab.resize(390, 800)
    expect tab.is_visible("Step 11") and tab.texts(css(".target"))[0].replace(" ", "") == "−9650/69"
    expect shown_table(tab, "Current table").ends_with(" -107378/69")
    expect_whole_numbers(tab)

    ann.finish()
    tab.reload()
    expect tab.count(css(".answer li")) == 5
    expect_whole_numbers(tab)

    lee = signed_in("admin")
    student_id = lee.send(Server.results.report(ann.id)).students[0].id
    replay = lee.open_tab("/problems/{ann.id}/attempts/{student_id}")
    replay.resize(390, 800)
    while replay.is_enabled("Next") {
      replay.click("Next")
      expect_whole_numbers(replay)
    }
  })
}
