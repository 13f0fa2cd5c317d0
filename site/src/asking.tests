import json
import test_tabs { BrowserTab, css, open_tab, wait }
import ./pages {
  click_all, open_game, open_saved, read_and_click, right_3_5, right_9_2, saved_in, scores,
  start_over_question, take_covered_turn, tap_at, wait_out_double_press,
}
import ./saves { finished_game, under_way }

with test_tabs

fn is_back_at_game(tab: BrowserTab) -> Bool {
  not tab.is_visible(start_over_question) and scores(tab) == "1 to 0" and saved_in(tab) == under_way
}

test "a game with no move is replaced without asking" {
  tab = open_game(:person)
  click_all(tab, ["Menu", "New game"])
  expect scores(tab) == "0 to 0" and saved_in(tab).seed != 0
}

test "New game asks first, and Keep playing, Enter or Escape goes back to the game" {
  tab = open_saved(under_way)
  click_all(tab, ["Menu", "New game"])
  expect tab.is_visible(start_over_question) and tab.is_focused("Keep playing")
  answer = each("click", "enter", "escape")
  if answer != "escape" { wait_out_double_press() }
  if answer == "click" { tab.click("Keep playing") } else { tab.press(answer) }
  expect is_back_at_game(tab)
}

test "Start over deals the rival and level that were chosen" {
  tab = open_saved(under_way)
  click_all(tab, ["Menu", "Fennel", "Jumbo", "New game"])
  read_and_click(tab, "Start over")
  expect scores(tab) == "0 to 0" and tab.texts(css(".coop h2")) == ["You", "Fennel"]
  expect saved_in(tab).level == :jumbo and not tab.is_visible(start_over_question)
}

test "a double click on New game doesn't answer the question" {
  (width, height) = each((360, 640), (360, 900), (740, 360), (1280, 800))
  tab = open_saved(under_way)
  tab.resize(width, height)
  tab.click("Menu")
  wait(1s)
  tab.double_click("New game")
  wait(1s)
  expect tab.is_visible(start_over_question) and tab.is_focused("Keep playing")
}

test "nor does a double press of a key" {
  key = each("enter", "space")
  tab = open_saved(under_way)
  tab.click("Menu")
  tab.press_in("New game", key)
  wait(200ms)
  tab.press(key)
  wait(1s)
  expect tab.is_visible(start_over_question)
  tab.press(key)
  expect is_back_at_game(tab)
}

// Start over appears under both points. Stet drops a tap as near as 579 by itself.
test "nor do two or three unsteady taps" {
  set_time_limit(120s)
  (gap, x) = each((120ms, 607.0), (250ms, 607.0), (450ms, 607.0), (450ms, 579.0))
  tab = open_saved(under_way)
  tab.resize(1024, 768)
  tab.click("Menu")
  wait(1s)
  tap_at(tab, "main", 577.0, 430.0)
  wait(gap)
  tap_at(tab, "dialog", x, 430.0)
  expect tab.is_visible(start_over_question) and saved_in(tab) == under_way
  wait(300ms)
  tab.tap("Start over")
  expect tab.is_visible(start_over_question) and saved_in(tab) == under_way
  wait(1s)
  tab.tap("Start over")
  expect scores(tab) == "0 to 0"
}

test "nor do Enter, Tab and Enter, though Escape works at once" {
  tab = open_saved(under_way)
  tab.click("Menu")
  tab.press_in("New game", "enter")
  tab.press("tab")
  expect tab.is_focused("Start over")
  tab.press("enter")
  expect tab.is_visible(start_over_question)
  tab.press("escape")
  expect is_back_at_game(tab)
}

test "nor does a press that begins within the half second, and ends after it" {
  tab = open_saved(under_way)
  click_all(tab, ["Menu", "New game"])
  wait(450ms)
  if each(true, false) {
    tab.focus("Start over")
    tab.key_down("space")
    wait(200ms)
    tab.key_up("space")
  } else {
    tab.hover("Start over")
    tab.pointer_down()
    wait(200ms)
    tab.pointer_up()
  }

  expect tab.is_visible(start_over_question) and saved_in(tab) == under_way
}

test "a tab that hasn't heard of the game under way still asks" {
  control = each("Let's play!", "New game", "Play again")
  tab = match control {
    "New game" => open_game(:fox)
    "Play again" => open_saved(finished_game(:fox))
    else => open_tab("/")
  }

  if control == "New game" { tab.click("Menu") }
  tab.store(:local, "game", json.encode(under_way), is_heard: false)
  tab.click(control)
  expect tab.is_visible(start_over_question)
  read_and_click(tab, "Keep playing")
  expect is_back_at_game(tab)
}

test "a game that only this tab has is asked about too" {
  tab = open_game(:person)
  is_full = each(true, false)
  tab.set_storage_full(is_full)
  take_covered_turn(tab, right_9_2)
  if not is_full { tab.store(:local, "game", none) }
  click_all(tab, ["Menu", "New game"])
  read_and_click(tab, "Keep playing")
  expect scores(tab) == "1 to 0"
}

test "the question stays while another tab moves" {
  (one, other) = (open_saved(under_way), open_tab("/"))
  click_all(other, ["Menu", "New game"])
  take_covered_turn(one, right_3_5)
  other.click("Keep playing")
  expect scores(other) == "1 to 2"
}
