import json
import test_tabs { BrowserTab, css, open_tab, wait }
import ./facts { Fact }
import ./helpers { chart_with }
import ./pages {
  click_all, open_game, open_saved, read_and_click, saved_in, scores, start_over_question,
  take_turn, tries, wrong_9_3,
}
import ./saves { finished_game }

with test_tabs

// 3 × 9 is tricky, and the game is under way.
fn open_chart_in_game() -> BrowserTab {
  tab = open_game(:fox)
  click_all(tab, wrong_9_3)
  take_turn(tab, ["Card 18", "Prime egg 3", "Prime egg 2", "Capture", "Menu", "Chart"])
  tab
}

test "Practise asks first, and Start over deals the table and leaves the chart as it was" {
  tab = open_chart_in_game()
  tab.click("Practise the 9s")
  expect tab.is_visible(start_over_question) and saved_in(tab).level == :small
  read_and_click(tab, "Start over")
  expect tab.texts(css("h1, .coop h2")) == ["The 9s", "You", "Fennel"]
  expect tries(tab, "bunny") == ["2×9 +1 -0", "3×9 +0 -1"]
}

test "a double press on Practise doesn't answer, and Keep playing or Escape goes to the game" {
  tab = open_chart_in_game()
  tab.press_in("Practise the 9s", "enter")
  wait(200ms)
  tab.press("enter")
  wait(1s)
  expect tab.is_visible(start_over_question)
  tab.press(each("enter", "escape"))
  expect scores(tab) == "1 to 0" and tab.texts(css("h1")) == ["Crack the Number Eggs"]
}

test "Practise goes by the chart that's shown, and the rival that's chosen in the menu" {
  tab = open_game(:fox)
  tab.store(:local, "chart/bear", json.encode(chart_with([(Fact(6, 7), false)])))
  click_all(tab, ["Menu", "Two players", "Chart"])
  expect tab.count(css("button"), showing: "Practise") == 0
  click_all(tab, ["Bear", "Practise the 7s"])
  expect tab.texts(css("h1, .coop h2")) == ["The 7s", "Bunny", "Bear"]
}

test "from the results it's the rival just played, whatever another tab has dealt since" {
  (one, other) = (open_saved(finished_game(:fox)), open_tab("/"))
  one.store(:local, "chart/bunny", json.encode(chart_with([(Fact(6, 7), false)])))
  one.click("Chart")
  click_all(other, ["Menu", "Dot", "Let's play!"])
  one.click("Practise the 7s")
  for tab in [one, other] {
    expect tab.texts(css("h1, .coop h2")) == ["The 7s", "You", "Fennel"]
  }
}
