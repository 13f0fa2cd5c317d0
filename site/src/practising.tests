import json
import test_tabs { css, open_tab }
import ./facts { Fact }
import ./helpers { chart_with }
import ./pages {
  click_all, open_chart_in_game, open_game, open_saved, read_and_click, saved_in,
  start_over_question, tries,
}
import ./saves { finished_game }

with test_tabs

test "Practise asks first, and Start over deals the table and leaves the chart as it was" {
  tab = open_chart_in_game()
  tab.click("Practise the 9s")
  expect tab.is_visible(start_over_question) and saved_in(tab).level == :small
  read_and_click(tab, "Start over")
  expect tab.texts(css("h1, .coop h2")) == ["The 9s", "You", "Fennel"]
  expect tries(tab, "bunny") == ["2×9 +1 -0", "3×9 +0 -1"]
}

test "Practise goes by the chart that's shown, and the rival that's chosen in the menu" {
  tab = open_game(:fox)
  tab.store(:local, "chart/bear", json.encode(chart_with([(Fact(6, 7), false)])))
  click_all(tab, ["Menu", "Two players", "Chart"])
  expect tab.count(css("button"), showing: "Practise") == 0
  click_all(tab, ["Bear", "Practise the 7s"])
  expect tab.texts(css("h1, .coop h2")) == ["The 7s", "Bunny", "Bear"]
}

test "Practise from the results keeps the rival just played, whatever another tab has dealt since" {
  (one, other) = (open_saved(finished_game(:fox)), open_tab("/"))
  one.store(:local, "chart/bunny", json.encode(chart_with([(Fact(6, 7), false)])))
  one.click("Chart")
  click_all(other, ["Menu", "Dot", "Let's play!"])
  one.click("Practise the 7s")
  for tab in [one, other] {
    expect tab.texts(css("h1, .coop h2")) == ["The 7s", "You", "Fennel"]
  }
}
