import json
import test_tabs { css, open_tab }
import ./pages {
  click_all, is_back_at_game, open_game, open_saved, read_and_click, right_3_5, right_9_2, saved_in,
  scores, start_over_question, take_covered_turn, wait_out_double_press,
}
import ./saves { finished_game, under_way }

with test_tabs

test "a game with no move is replaced without asking" {
  tab = open_game(:person)
  click_all(tab, ["Menu", "New game"])
  expect scores(tab) == "0 to 0" and saved_in(tab).seed != 0
}

test "New game asks first, and Keep playing, Enter or Escape goes back to the game" {
  tab = open_saved(under_way)
  click_all(tab, ["Menu", "New game"])
  expect tab.is_visible(start_over_question) and tab.is_focused("Keep playing")
  answer = each("click", "enter", "escape")
  if answer != "escape" { wait_out_double_press() }
  if answer == "click" { tab.click("Keep playing") } else { tab.press(answer) }
  expect is_back_at_game(tab)
}

test "Start over deals the rival and level that were chosen" {
  tab = open_saved(under_way)
  click_all(tab, ["Menu", "Fennel", "Jumbo", "New game"])
  read_and_click(tab, "Start over")
  expect scores(tab) == "0 to 0" and tab.texts(css(".coop h2")) == ["You", "Fennel"]
  expect saved_in(tab).level == :jumbo and not tab.is_visible(start_over_question)
}

test "a tab that hasn't heard of the game under way still asks before it deals" {
  control = each("Let's play!", "New game", "Play again")
  tab = match control {
    "New game" => open_game(:fox)
    "Play again" => open_saved(finished_game(:fox))
    else => open_tab("/")
  }

  if control == "New game" { tab.click("Menu") }
  tab.store(:local, "game", json.encode(under_way), is_heard: false)
  tab.click(control)
  expect tab.is_visible(start_over_question)
  read_and_click(tab, "Keep playing")
  expect is_back_at_game(tab)
}

test "New game asks first even if only this tab has the game" {
  tab = open_game(:person)
  is_full = each(true, false)
  tab.set_storage_full(is_full)
  take_covered_turn(tab, right_9_2)
  if not is_full { tab.store(:local, "game", none) }
  click_all(tab, ["Menu", "New game"])
  read_and_click(tab, "Keep playing")
  expect scores(tab) == "1 to 0"
}

test "the question stays while another tab moves" {
  (one, other) = (open_saved(under_way), open_tab("/"))
  click_all(other, ["Menu", "New game"])
  take_covered_turn(one, right_3_5)
  other.click("Keep playing")
  expect scores(other) == "1 to 2"
}
