// What the page does when a save is damaged, or can't be written.
import json
import test_tabs { BrowserTab, css, open_blank_tab, role, wait }
import ./measuring { Phone, expect_fit, is_inside, window_of }
import ./pages {
  cards, click_all, eggs, follow_hint, news, open_game, open_saved, right_3_5, right_9_2, saved_in,
  scores, take_covered_turn, take_turn,
}
import ./record { Record }
import ./saves { first_record, fullest_eights_save, fullest_save, illegal_save, largest_egg_save }

with test_tabs

test "a damaged save leads to the menu" {
  tab = open_blank_tab()
  tab.store(:local, "game", each("nonsense", illegal_save))
  tab.visit("/")
  tab.click("Let's play!")
  expect tab.texts(css(".pile")) == ["16 cards left"]
}

test "a game outlasts its save being removed or damaged" {
  tab = open_game(:person)
  take_covered_turn(tab, right_9_2)
  tab.store(:local, "game", each(some(illegal_save), some("nonsense"), none))
  take_covered_turn(tab, right_3_5)
  tab.reload()
  expect scores(tab) == "1 to 2"
}

test "a game goes on when it can't be saved, and the page says so until it can" {
  tab = open_game(:fox)
  tab.set_storage_full(true)
  take_turn(tab, right_9_2)
  wait(10s)
  expect tab.texts(css(".score")) == ["1 chick", "2 chicks"]
  expect tab.texts(role(:alert)) == ["Couldn't save"]
  tab.set_storage_full(false)
  take_turn(tab, ["Card 24", css(".egg:nth-child(2)"), "Egg 4", "Capture"])
  expect tab.count(role(:alert)) == 0
  tab.reload()
  expect tab.texts(css(".score")) == ["1 chick", "2 chicks"] and news(tab).contains("4 × 6 = 24")
}

test "the page says that it couldn't save until the very thing that failed is saved" {
  tab = open_game(:fox)
  tab.set_storage_full(true)
  tab.click("Turn sound on")
  expect tab.texts(role(:alert)) == ["Couldn't save"]
  tab.set_storage_full(false)
  take_turn(tab, right_9_2)
  expect saved_in(tab).moves.size == 1 and tab.texts(role(:alert)) == ["Couldn't save"]
  tab.click("Turn sound off")
  expect tab.count(role(:alert)) == 0
}

// The page says once that it couldn't save, in view and clear of all that a player reads or
// presses.
fn expect_notice(tab: BrowserTab, width: Int, height: Int) {
  tab.resize(width, height)
  wait(600ms)
  expect tab.count(role(:alert)) == 1 and tab.has_text(role(:alert), "save")
  window = window_of(width, height)
  notice = tab.bounding_box(role(:alert))
  expect is_inside(notice, window) and not tab.overflows_horizontally(role(:alert))
  parts = "main :is(button, label, h2, li, .coop, .speech, .equation, .playing-card, .tally)"
  for part in tab.bounding_boxes(css(parts)) { expect not part.overlaps(notice) }
}

test "the notice about saving covers nothing, and the game goes on without dismissing it" {
  set_time_limit(120s)
  (width, height) = each((360, 640), (740, 360), (1280, 800))
  tab = open_game(:fox)
  tab.resize(width, height)
  tab.set_storage_full(true)
  expect tab.count(role(:alert)) == 0
  take_turn(tab, right_9_2)
  wait(6s)
  expect cards(tab) == "24 25 12 9" and eggs(tab) == "15 6 4 6 15 10"
  expect_notice(tab, width, height)
  expect tab.bounding_box(css(".farm")).height == F64(height)
  take_turn(tab, ["Card 24", css(".egg:nth-child(2)"), "Egg 4", "Capture"])
  expect tab.has_text(css(".news"), "You captured 4 × 6 = 24")
}

type Save = game | bunnys_chart | bears_chart | sound

fn try_to_save(tab: BrowserTab, save: Save) {
  if tab.is_visible("Show my cards") { tab.click("Show my cards") }
  match save {
    :game => take_turn(tab, ["Card 15", "Egg 15", "Capture"])
    :bunnys_chart | :bears_chart => tab.click("Hint")
    :sound => tab.click(css("header button[aria-label]"))
  }
}

test "whichever save fails, the board, the menu and the chart say so, and nothing is covered" {
  set_time_limit(120s)
  save = Save.all[each(0..Save.all.size)]
  tab = open_game(:person)
  if save != :bunnys_chart { take_covered_turn(tab, ["Card 9", "Egg 9", "Capture"]) }

  tab.set_storage_full(true)
  try_to_save(tab, save)
  for way_on in ["Menu", "Chart", "Back"] {
    for (width, height) in [(240, 427), (740, 360), (360, 640)] {
      expect_notice(tab, width, height)
    }

    tab.click(way_on)
  }
}

test "if a game's last move can't be saved, the results say so, and nothing is covered" {
  set_time_limit(120s)
  tab = open_saved(first_record(:person, :small, game => game.cards_left() == 1))
  tab.set_storage_full(true)
  for _ in 0..10 {
    if tab.is_visible("Play again") { break }
    tab.click("Show my cards")
    follow_hint(tab)
    wait(1500ms)
  }

  expect tab.is_visible("Play again")
  for phone in Phone.all { expect_notice(tab, phone.width, phone.height) }
}

test "the fullest nest and the seven ways to crack still fit a phone beside the notice" {
  set_time_limit(120s)
  saved = each(fullest_save, fullest_eights_save, largest_egg_save)
  tab = open_saved(json.decode<Record>(saved))
  tab.set_storage_full(true)
  try_to_save(tab, :sound)
  if saved == largest_egg_save {
    click_all(tab, ["Egg 144", "Crack"])
  } else {
    for egg in 1..=tab.count(css(".egg")) { tab.click(css(".egg:nth-child({egg})")) }
    click_all(tab, [css(".hand button:first-child"), "Capture"])
  }

  for phone in Phone.all {
    expect_notice(tab, phone.width, phone.height)
    expect_fit(tab, phone)
  }
}
