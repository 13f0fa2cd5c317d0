import json
import test_tabs { css, open_tab, wait }
import ./cast { Rival }
import ./levels { mixed_levels }
import ./pages {
  cards, click_all, eggs, equation, news, open_game, read_and_click, right_9_2, take_covered_turn,
}
import ./record { Record }

with test_tabs

test "a game starts with the chosen rival and level, and outlasts a reload" {
  tab = open_tab("/")
  click_all(tab, ["Fennel", "Jumbo", "Let's play!"])
  dealt = (eggs(tab), cards(tab))
  expect json.decode<Record>(tab.stored(:local, "game") else "").level == :jumbo
  tab.reload()
  expect tab.texts(css(".coop h2")) == ["You", "Fennel"] and (eggs(tab), cards(tab)) == dealt
  tab.click("Menu")
  expect tab.is_checked("Fennel") and tab.is_checked("Jumbo")
}

test "each new game has a new deal" {
  tab = open_tab("/")
  tab.click("Let's play!")
  dealt = (eggs(tab), cards(tab))
  click_all(tab, ["Menu", "New game"])
  expect eggs(tab) != dealt.0 and cards(tab) != dealt.1
}

test "the page waits while the menu is open" {
  tab = open_game(:fox)
  click_all(tab, right_9_2 + ["Menu", "Dot"])
  wait(1m)
  tab.click("Carry on")
  expect tab.texts(css(".score")) == ["1 chick", "0 chicks"]
  wait(10s)
  expect news(tab) == "Fennel captured 3 × 5 = 15 and hatched 2 chicks!"
}

test "no move from an old game lands in a new one" {
  tab = open_game(:fox)
  click_all(tab, right_9_2)
  delay = each(100ms, 2s, 3s, 4500ms)
  wait(delay)
  click_all(tab, ["Menu", "New game"])
  if delay > 1400ms { read_and_click(tab, "Start over") }
  wait(10s)
  expect tab.texts(css(".pile")) == ["16 cards left"] and equation(tab) == "? × ? = ?"
  expect tab.texts(css(".has-turn h2")) == ["You"]
}

test "Carry on keeps the game and the picks, and the menu forgets its choices" {
  tab = open_game(:fox)
  click_all(tab, ["Card 18", "Menu", "Dot", "One table", "8", "Carry on"])
  expect tab.texts(css(".coop h2")) == ["You", "Fennel"] and eggs(tab) == "2 9 3 5 15 6"
  expect equation(tab) == "? × ? = 18"
  tab.click("Menu")
  expect tab.is_checked("Fennel") and tab.is_checked("Small")
  tab.click("One table")
  expect tab.is_checked("2")
}

test "Enter on a choice in the menu doesn't throw the game away" {
  tab = open_game(:person)
  take_covered_turn(tab, right_9_2)
  tab.click("Menu")
  tab.press_in("Small", "enter")
  expect tab.texts(css(".score")) == ["1 chick", "0 chicks"]
}

test "no click or key replaces a game, except on New game" {
  set_time_limit(120s)
  tables = List.filled_by(11, index => "{index + 2}")
  controls = Rival.all.map(rival => "{rival.title}")
    + mixed_levels.map(level => "{level.title}")
    + ["One table"]
    + tables
    + ["Chart", "Carry on", "New game"]
  pressed = each("click", "enter", "space")
  tab = open_game(:fox)
  saved = tab.stored(:local, "game")
  for control in controls {
    for way_back in ["Menu", "Back"] {
      if tab.is_visible(way_back) { tab.click(way_back) }
    }

    if tables.has(control) { tab.click("One table") }
    folded = if tab.is_checked("One table") { 0 } else { tables.size }
    expect tab.count(css("input, button, a")) == controls.size - folded
    if pressed == "click" { tab.click(control) } else { tab.press_in(control, pressed) }
    expect (tab.stored(:local, "game") != saved) == (control == "New game")
  }
}
