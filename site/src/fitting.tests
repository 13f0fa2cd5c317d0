import json
import test_tabs { BoundingBox, BrowserTab, css, role, wait }
import ./facts { Fact }
import ./helpers { chart_with }
import ./measuring { Phone, expect_fit, expect_in_view, expect_within_width, is_inside, window_of }
import ./pages {
  cards, click_all, eggs, follow_hint, open_game, open_saved, open_stuck, right_9_2, scores,
  take_covered_turn, take_turn,
}
import ./record { Record }
import ./saves {
  crowded_save, first_record, fullest_eights_save, fullest_save, largest_egg_save,
  long_twelves_save,
}

with test_tabs

fn press_and_fit(tab: BrowserTab, phone: Phone, targets: [Str]) {
  for target in targets {
    tab.click(target)
    expect_fit(tab, phone)
  }
}

test "the whole board fits a phone, a tablet and a laptop" {
  (width, height) = each((360, 640), (740, 360), (820, 1180), (1366, 650))
  tab = open_game(:fox)
  tab.resize(width, height)
  wait(1s)
  expect_in_view(tab, ".board button, .pile, .coop", window_of(width, height))
}

test "a crowded nest fits a phone, however many of its eggs are picked" {
  set_time_limit(120s)
  phone = Phone.all[each(0..Phone.all.size)]
  (saved, count) = each((crowded_save, 18), (fullest_save, 24), (fullest_eights_save, 25))
  tab = open_saved(json.decode<Record>(saved))
  expect tab.count(css(".egg")) == count
  expect_fit(tab, phone)
  tab.click(css(".hand button:first-child"))
  for egg in 1..=count {
    tab.click(css(".egg:nth-child({egg})"))
    if egg % 4 == 0 or egg == count {
      tab.click("Capture")
      expect_fit(tab, phone)
    }
  }
}

test "the ways to crack an 18 fit a phone, with their risks" {
  phone = Phone.all[each(0..Phone.all.size)]
  tab = open_saved(Record { rival: :fox, level: :small, seed: 2 })
  press_and_fit(tab, phone, ["Egg 18", "Crack"])
  expect tab.texts(css(".way")) == ["2 × 9 72% risk", "3 × 6 90% risk"]
}

test "so do three ways, which is the most that have dots" {
  phone = Phone.all[each(0..Phone.all.size)]
  tab = open_saved(
    first_record(
      :fox,
      :jumbo,
      game => game.to_move == :first and game.nest.eggs.count(egg => egg.number == 24) == 1,
    )
  )
  press_and_fit(tab, phone, ["Egg 24", "Crack"])
  expect tab.bounding_boxes(css(".way svg")).size == 3
}

test "so do the seven ways to crack 144, which no egg has more than" {
  set_time_limit(120s)
  phone = Phone.all[each(0..Phone.all.size)]
  tab = open_saved(json.decode<Record>(largest_egg_save))
  press_and_fit(tab, phone, ["Egg 144", "Crack"])
  expect tab.count(css(".way small", text: "100% risk")) == 7
  expect not tab.overflows_horizontally(css(".way"))
}

test "every stage of a turn fits a phone" {
  set_time_limit(120s)
  phone = Phone.all[each(0..Phone.all.size)]
  tab = open_stuck(:person, :first)
  expect_fit(tab, phone)
  press_and_fit(tab, phone, ["Show my cards", "Card 132", "Lay an egg", "Show my cards"])
  press_and_fit(tab, phone, ["Prime egg 7", "Crack", "Prime egg 7", "Card 44", "Egg 132", "Crack"])

  // No Jumbo egg has more ways to crack than this.
  expect tab.count(css(".way small")) == 5
  press_and_fit(tab, phone, ["Back", "Hint", "Hint", "Take back"])
}

test "a small phone shows the chicks of each brood" {
  tab = open_saved(json.decode<Record>(crowded_save))
  tab.resize(360, 640)
  expect tab.bounding_boxes(css(".coop.first .chick")).size == 5
  expect tab.bounding_boxes(css(".coop.second .chick")).size == 8
}

test "the large broods of the 12s don't push the hand off a laptop's screen" {
  tab = open_saved(json.decode<Record>(largest_egg_save))
  tab.resize(1366, 650)
  expect tab.bounding_boxes(css(".coop.second .chick")).size == 37
  expect tab.bounding_box(css(".farm")).height == 650.0
}

test "the results' buttons stay in view, and the rest can be scrolled clear of them" {
  set_time_limit(120s)
  (width, height) = each((1280, 800), (740, 360), (360, 640))
  tab = open_saved(json.decode<Record>(long_twelves_save))
  tab.resize(width, height)
  wait(1s)
  expect scores(tab) == "17 to 29" and tab.texts(css("button")) == ["Play again", "Chart", "Menu"]
  window = window_of(width, height)
  var has_been_seen = [false; 17 + 29 + 13 + 16]
  for _ in 0..8 {
    expect_in_view(tab, "button", window)
    above_buttons = BoundingBox { ..window, height: tab.bounding_box(css(".again")).y }
    for index, item in tab.bounding_boxes(css(".chick, .facts li")) {
      if is_inside(item, above_buttons) { has_been_seen[index] = true }
    }

    tab.scroll_by(css(".again"), 0.0, 150.0)
    wait(300ms)
  }

  expect not has_been_seen.has(false)
}

test "the chart and the ways to it fit 360 pixels across" {
  set_time_limit(120s)
  ended = first_record(:fox, :one_table(12), game => game.is_over())
  tab = open_saved(ended)
  tab.store(:local, "chart/bunny", json.encode(chart_with([(Fact(12, 12), false)])))
  tab.resize(360, 640)
  for target in ["Chart", "Back", "Play again", "Menu", "Chart"] {
    tab.click(target)
    wait(600ms)
    expect_within_width(tab, "button, label, th, h1", window_of(360, 640))
  }

  expect tab.is_visible("Practise the 12s")
  expect not tab.overflows_horizontally(css("html, table, .square"))
  expect_in_view(tab, ".tally", window_of(360, 640))
}

// The page says once that it couldn't save, in view and clear of all that a player reads or
// presses.
fn expect_notice(tab: BrowserTab, width: Int, height: Int) {
  tab.resize(width, height)
  wait(600ms)
  expect tab.count(role(:alert)) == 1 and tab.has_text(role(:alert), "save")
  window = window_of(width, height)
  notice = tab.bounding_box(role(:alert))
  expect is_inside(notice, window) and not tab.overflows_horizontally(role(:alert))
  parts = "main :is(button, label, h2, li, .coop, .speech, .equation, .playing-card, .tally)"
  for part in tab.bounding_boxes(css(parts)) { expect not part.overlaps(notice) }
}

test "the notice about saving covers nothing, and the game goes on without dismissing it" {
  set_time_limit(120s)
  (width, height) = each((360, 640), (740, 360), (1280, 800))
  tab = open_game(:fox)
  tab.resize(width, height)
  tab.set_storage_full(true)
  expect tab.count(role(:alert)) == 0
  take_turn(tab, right_9_2)
  wait(6s)
  expect cards(tab) == "24 25 12 9" and eggs(tab) == "15 6 4 6 15 10"
  expect_notice(tab, width, height)
  expect tab.bounding_box(css(".farm")).height == F64(height)
  take_turn(tab, ["Card 24", css(".egg:nth-child(2)"), "Egg 4", "Capture"])
  expect tab.has_text(css(".news"), "You captured 4 × 6 = 24")
}

type Save = game | bunnys_chart | bears_chart | sound

fn try_to_save(tab: BrowserTab, save: Save) {
  if tab.is_visible("Show my cards") { tab.click("Show my cards") }
  match save {
    :game => take_turn(tab, ["Card 15", "Egg 15", "Capture"])
    :bunnys_chart | :bears_chart => tab.click("Hint")
    :sound => tab.click(css("header button[aria-label]"))
  }
}

test "whichever save fails, the board, the menu and the chart say so, and nothing is covered" {
  set_time_limit(120s)
  save = Save.all[each(0..Save.all.size)]
  tab = open_game(:person)
  if save != :bunnys_chart { take_covered_turn(tab, ["Card 9", "Egg 9", "Capture"]) }

  tab.set_storage_full(true)
  try_to_save(tab, save)
  for way_on in ["Menu", "Chart", "Back"] {
    for (width, height) in [(240, 427), (740, 360), (360, 640)] {
      expect_notice(tab, width, height)
    }

    tab.click(way_on)
  }
}

test "so do the results" {
  set_time_limit(120s)
  tab = open_saved(first_record(:person, :small, game => game.cards_left() == 1))
  tab.set_storage_full(true)
  for _ in 0..10 {
    if tab.is_visible("Play again") { break }
    tab.click("Show my cards")
    follow_hint(tab)
    wait(1500ms)
  }

  expect tab.is_visible("Play again")
  for phone in Phone.all { expect_notice(tab, phone.width, phone.height) }
}

test "the fullest nest and the seven ways to crack still fit a phone beside the notice" {
  set_time_limit(120s)
  saved = each(fullest_save, fullest_eights_save, largest_egg_save)
  tab = open_saved(json.decode<Record>(saved))
  tab.set_storage_full(true)
  try_to_save(tab, :sound)
  if saved == largest_egg_save {
    click_all(tab, ["Egg 144", "Crack"])
  } else {
    for egg in 1..=tab.count(css(".egg")) { tab.click(css(".egg:nth-child({egg})")) }
    click_all(tab, [css(".hand button:first-child"), "Capture"])
  }

  for phone in Phone.all {
    expect_notice(tab, phone.width, phone.height)
    expect_fit(tab, phone)
  }
}
