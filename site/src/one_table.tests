import test_tabs { css, open_tab }
import ./cast { Rival }
import ./pages {
  click_all, open_game, open_saved, read_and_click, right_9_2, saved_in, take_covered_turn,
}
import ./saves { first_record }

with test_tabs

test "one table is dealt against any rival, and outlasts a reload" {
  rival = each(Rival.duck, Rival.fox, Rival.person)
  tab = open_tab("/")
  click_all(tab, [rival.title, "One table", "7", "Let's play!"])
  expect tab.texts(css("h1, .pile")) == ["The 7s", "16 cards left"] and tab.count(css(".egg")) == 6
  expect saved_in(tab).level == :one_table(7) and saved_in(tab).rival == rival
  dealt = tab.screen()
  tab.reload()
  expect tab.screen() == dealt
  tab.click("Menu")
  expect tab.is_checked("One table") and tab.is_checked("7")
}

test "Play again deals the same table afresh" {
  ended = first_record(:duck, :one_table(7), game => game.is_over())
  tab = open_saved(ended)
  tab.click("Play again")
  expect tab.texts(css("h1, .pile")) == ["The 7s", "16 cards left"]
  expect saved_in(tab).seed != ended.seed
}

test "the tables are offered only for One table, which keeps its choice" {
  tab = open_tab("/")
  click_all(tab, ["One table", "12", "Medium"])
  expect not tab.is_visible("Which table?")
  tab.click("One table")
  expect tab.is_visible("Which table?") and tab.is_checked("12")
  click_all(tab, ["Medium", "Let's play!"])
  expect saved_in(tab).level == :medium and tab.texts(css("h1")) == ["Crack the Number Eggs"]
}

test "a table is asked about like any deal, and appears in another tab" {
  (one, other) = (open_game(:person), open_tab("/"))
  take_covered_turn(one, right_9_2)
  click_all(one, ["Menu", "One table", "8", "New game"])
  read_and_click(one, "Start over")
  expect other.texts(css("h1")) == ["The 8s"] and other.screen() == one.screen()
}
