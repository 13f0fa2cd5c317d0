import test_tabs { css, open_tab, wait }
import ./pages {
  click_all, news, open_game, open_saved, right_9_2, saved_in, scores, squares, take_turn, tally_at,
  wrong_9_3,
}
import ./saves { finished_game }

with test_tabs

test "the chart shows each fact's standing and tries, either way round" {
  tab = open_game(:fox)
  click_all(tab, wrong_9_3 + ["Capture"])
  tab.reload()
  click_all(tab, ["Card 24", "Prime egg 3", "Egg 9", "Capture"])
  click_all(tab, ["Card 18", "Prime egg 3", "Prime egg 2", "Capture"])
  wait(10s)
  expect news(tab) == "Fennel captured 3 × 5 = 15 and hatched 2 chicks!"
  click_all(tab, ["Menu", "Chart"])
  expect tab.texts(css("h1")) == ["0 of 66 learned"]
  expect squares(tab)
    == ["2 × 9 = 18, learning", "3 × 9 = 27, tricky", "9 × 2 = 18, learning", "9 × 3 = 27, tricky"]
  expect tally_at(tab, 3, 9) == "3 × 9 = 27: 0 right, 1 wrong"
  expect tally_at(tab, 9, 2) == "9 × 2 = 18: 1 right, 0 wrong"
  expect tab.is_visible("3 × 5 = 15, not tried") and tab.name_of(css("table")) == "Bunny's chart"
  tab.click("Bear")
  expect tab.count(css(".square.not_tried")) == 121 and tab.name_of(css("table")) == "Bear's chart"
  expect tab.texts(css(".key li")) == ["not tried", "tricky", "learning", "learned"]
}

test "Back or Escape returns to the menu, with its choices as they were" {
  tab = open_tab("/")
  click_all(tab, ["Fennel", "One table", "8"])
  menu = tab.screen()
  click_all(tab, ["Chart", "Bear"])
  if each(true, false) { tab.click("Back") } else { tab.press("escape") }
  expect tab.screen() == menu and tab.is_focused("Chart")
  tab.click("Chart")
  expect tab.name_of(css("table")) == "Bunny's chart"
}

test "the chart opens from the results, and stays open when another tab deals" {
  (one, other) = (open_saved(finished_game(:fox)), open_tab("/"))
  one.click("Chart")
  one.press("escape")
  expect one.screen() == other.screen()
  one.click("Chart")
  other.click("Play again")
  expect one.texts(css("h1")) == ["0 of 66 learned"]
  one.click("Back")
  expect one.screen() == other.screen()
}

test "a chart follows another tab's play" {
  (one, other) = (open_game(:fox), open_tab("/"))
  click_all(other, ["Menu", "Chart"])
  click_all(one, right_9_2)
  one.reload()
  wait(2s)
  expect squares(other).is_empty()
  take_turn(one, right_9_2)
  expect tally_at(other, 2, 9) == "2 × 9 = 18: 1 right, 0 wrong"
  for tab in [one, other] {
    tab.reload()
    click_all(tab, ["Menu", "Chart"])
    expect tally_at(tab, 2, 9) == "2 × 9 = 18: 1 right, 0 wrong"
  }
}

test "a tab takes no turn while it shows the chart" {
  (one, other) = (open_saved(finished_game(:fox)), open_tab("/"))
  one.click("Chart")
  click_all(other, ["Menu", "Chart"])
  player = open_game(:fox)
  take_turn(player, right_9_2)
  player.close()
  wait(1m)
  expect saved_in(one).moves.size == 1
  click_all(other, ["Back", "Carry on"])
  wait(10s)
  expect scores(other) == "1 to 2"
}

test "a chart that slept through a change catches up, and a damaged one is empty" {
  tab = open_game(:fox)
  click_all(tab, wrong_9_3 + ["Menu", "Chart"])
  saved = tab.stored(:local, "chart/bunny") else panic("the try wasn't saved")
  tab.hide()
  junk = each("junk", saved.replace(`"wrong":1`, `"wrong":-1`), saved.replace(":9", ":13"))
  tab.store(:local, "chart/bunny", junk, is_heard: false)
  tab.show()
  expect squares(tab).is_empty()
  tab.click("Back")
  tab.store(:local, "chart/bunny", saved, is_heard: false)
  tab.click("Chart")
  expect squares(tab) == ["3 × 9 = 27, tricky", "9 × 3 = 27, tricky"]
}

test "the chart works by keyboard" {
  tab = open_tab("/")
  tab.press_in("Chart", "enter")
  for key in ["tab", "right", "tab", "tab", "up", "left"] { tab.press(key) }
  expect tab.name_of(css("table")) == "Bear's chart" and tab.is_focused("2 × 2 = 4, not tried")
  for key in ["down", "end", "right", "left"] { tab.press(key) }
  expect tab.texts(css(".tally")) == ["3 × 11 = 33: 0 right, 0 wrong"]
  tab.press("tab")
  expect tab.is_focused("Back")
}
