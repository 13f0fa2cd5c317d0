import json
import test_tabs { css, open_tab }
import ./chart { Chart }
import ./pages {
  clear_question, click_all, open_game, open_learned_chart, read_and_click, right_3_5, right_9_2,
  scores, squares, take_covered_turn, take_turn, tally_at, tries, wait_out_double_press, wrong_9_2,
}

with test_tabs

test "Clear asks first, and Keep it, Enter or Escape leaves the chart open and as it was" {
  tab = open_learned_chart()
  tab.click("Clear")
  expect tab.is_visible(clear_question) and tab.is_focused("Keep it")
  answer = each("click", "enter", "escape")
  if answer != "escape" { wait_out_double_press() }
  if answer == "click" { tab.click("Keep it") } else { tab.press(answer) }
  expect not tab.is_visible(clear_question) and tab.is_focused("Clear")
  expect tab.texts(css("h1")) == ["1 of 66 learned"]
  expect tally_at(tab, 7, 8) == "7 × 8 = 56: 6 right, 1 wrong"
}

test "Clear it empties that chart alone, in every tab, and the game goes on" {
  (one, other) = (open_game(:person), open_tab("/"))
  take_covered_turn(one, right_9_2)
  take_covered_turn(one, right_3_5)
  for tab in [one, other] {
    click_all(tab, ["Menu", "Chart", "Bear"])
    expect squares(tab) == ["3 × 5 = 15, learning", "5 × 3 = 15, learning"]
  }

  one.click("Clear")
  expect one.is_visible("Clear Bear's chart?")
  read_and_click(one, "Clear it")
  for tab in [one, other] {
    expect squares(tab).is_empty()
    tab.click("Bunny")
    expect squares(tab) == ["2 × 9 = 18, learning", "9 × 2 = 18, learning"]
    click_all(tab, ["Back", "Carry on"])
    expect scores(tab) == "1 to 2"
  }
}

test "a tab that slept through a clearing doesn't bring the tries back" {
  tab = open_game(:person)
  take_covered_turn(tab, right_9_2)
  take_covered_turn(tab, right_3_5)
  (key, bunnys, bears) =
    each(("chart/bear", "2×9 +1 -0, 4×6 +1 -0", ""), ("chart/bunny", "4×6 +1 -0", "3×5 +1 -0"))
  var cleared = json.decode<Chart>(tab.stored(:local, key) else "")
  cleared.clear()
  tab.store(:local, key, json.encode(cleared), is_heard: false)
  take_covered_turn(tab, ["Card 24", css(".egg:nth-child(2)"), "Egg 4", "Capture"])
  expect tries(tab, "bunny").join(", ") == bunnys and tries(tab, "bear").join(", ") == bears
}

test "clearing doesn't make it a new turn" {
  tab = open_game(:fox)
  if each(true, false) { tab.click("Hint") } else { click_all(tab, wrong_9_2) }

  click_all(tab, ["Menu", "Chart", "Clear"])
  read_and_click(tab, "Clear it")
  tab.reload()
  take_turn(tab, right_9_2)
  expect scores(tab) == "1 to 0" and tries(tab, "bunny").is_empty()
}
