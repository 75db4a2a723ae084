// Follows the example in README.md, so change the two together.
import test_tabs { css }
import server/scenarios { becomes_true }
import ./helpers/accounts { joined, signed_in }
import ./helpers/screens { take_step, type_table }
import ./helpers/student { add, scale }
import ./main { play }

test "the README's example goes from a slip and a hint to the replay" with scenarios, test_tabs {
  play(() => {
    lee = signed_in("admin").open_tab("/")
    for target in ["Add five examples", "Two lines", "Publish"] { lee.click(target) }

    ann = joined("Ann").open_tab("/")
    for target in ["Two lines", "Start"] { ann.click(target) }
    take_step(ann, scale(1, "1/2"), "1 2 6")
    expect ann.texts(css(".slip li")) == ["In row 1, right side: Work out (1/2) × 10 again."]
    ann.type("row 1, right side", "5")
    ann.click("Check my step")

    ann.click("Give me a hint")
    expect ann.is_visible("Add −3 times row 1 to row 2.")
    ann.click("Use this move")
    type_table(ann, "; 0 -1 -2")
    ann.click("Check my step")

    take_step(ann, scale(2, "-1"), "; 0 1 2")
    take_step(ann, add("-2", 2, to: 1), "1 0 1")
    expect ann.texts(css(".answer li")) == ["x = 1", "y = 2"]
    expect ann.is_visible("You made 4 moves, with 1 slip and 1 hint.")

    expect becomes_true(15s, () => lee.texts(css(".class-list .badge")) == ["Finished"])
    for target in ["Replay Ann's attempt", "Next"] { lee.click(target) }
    expect lee.texts(css(".slip li")) == ["In row 1, right side: typed 6 instead of 5."]
  })
}
