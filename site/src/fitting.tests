import json
import test_tabs { BoundingBox, BrowserTab, css, wait }
import ./facts { Fact }
import ./helpers { chart_with }
import ./measuring { Phone, expect_fit, expect_in_view, expect_within_width, is_inside, window_of }
import ./pages { open_game, open_saved, open_stuck, scores }
import ./record { Record }
import ./saves {
  crowded_save, first_record, fullest_eights_save, fullest_save, largest_egg_save,
  long_twelves_save,
}

with test_tabs

fn press_and_fit(tab: BrowserTab, phone: Phone, targets: [Str]) {
  for target in targets {
    tab.click(target)
    expect_fit(tab, phone)
  }
}

test "the whole board fits a phone, a tablet and a laptop" {
  (width, height) = each((360, 640), (740, 360), (820, 1180), (1366, 650))
  tab = open_game(:fox)
  tab.resize(width, height)
  wait(1s)
  expect_in_view(tab, ".board button, .pile, .coop", window_of(width, height))
}

test "a crowded nest fits a phone, however many of its eggs are picked" {
  set_time_limit(120s)
  phone = Phone.all[each(0..Phone.all.size)]
  (saved, count) = each((crowded_save, 18), (fullest_save, 24), (fullest_eights_save, 25))
  tab = open_saved(json.decode<Record>(saved))
  expect tab.count(css(".egg")) == count
  expect_fit(tab, phone)
  tab.click(css(".hand button:first-child"))
  for egg in 1..=count {
    tab.click(css(".egg:nth-child({egg})"))
    if egg % 4 == 0 or egg == count {
      tab.click("Capture")
      expect_fit(tab, phone)
    }
  }
}

test "the ways to crack an 18 fit a phone, with their risks" {
  phone = Phone.all[each(0..Phone.all.size)]
  tab = open_saved(Record { rival: :fox, level: :small, seed: 2 })
  press_and_fit(tab, phone, ["Egg 18", "Crack"])
  expect tab.texts(css(".way")) == ["2 × 9 72% risk", "3 × 6 90% risk"]
}

test "three ways to crack an egg, which is the most that have dots, fit a phone" {
  phone = Phone.all[each(0..Phone.all.size)]
  tab = open_saved(
    first_record(
      :fox,
      :jumbo,
      game => game.to_move == :first and game.nest.eggs.count(egg => egg.number == 24) == 1,
    )
  )
  press_and_fit(tab, phone, ["Egg 24", "Crack"])
  expect tab.bounding_boxes(css(".way svg")).size == 3
}

test "the seven ways to crack 144, which no egg has more than, fit a phone" {
  set_time_limit(120s)
  phone = Phone.all[each(0..Phone.all.size)]
  tab = open_saved(json.decode<Record>(largest_egg_save))
  press_and_fit(tab, phone, ["Egg 144", "Crack"])
  expect tab.count(css(".way small", text: "100% risk")) == 7
  expect not tab.overflows_horizontally(css(".way"))
}

test "every stage of a turn fits a phone" {
  set_time_limit(120s)
  phone = Phone.all[each(0..Phone.all.size)]
  tab = open_stuck(:person, :first)
  expect_fit(tab, phone)
  press_and_fit(tab, phone, ["Show my cards", "Card 132", "Lay an egg", "Show my cards"])
  press_and_fit(tab, phone, ["Prime egg 7", "Crack", "Prime egg 7", "Card 44", "Egg 132", "Crack"])

  // No Jumbo egg has more ways to crack than this.
  expect tab.count(css(".way small")) == 5
  press_and_fit(tab, phone, ["Back", "Hint", "Hint", "Take back"])
}

test "a small phone shows the chicks of each brood" {
  tab = open_saved(json.decode<Record>(crowded_save))
  tab.resize(360, 640)
  expect tab.bounding_boxes(css(".coop.first .chick")).size == 5
  expect tab.bounding_boxes(css(".coop.second .chick")).size == 8
}

test "the large broods of the 12s don't push the hand off a laptop's screen" {
  tab = open_saved(json.decode<Record>(largest_egg_save))
  tab.resize(1366, 650)
  expect tab.bounding_boxes(css(".coop.second .chick")).size == 37
  expect tab.bounding_box(css(".farm")).height == 650.0
}

test "the results' buttons stay in view, and the rest can be scrolled clear of them" {
  set_time_limit(120s)
  (width, height) = each((1280, 800), (740, 360), (360, 640))
  tab = open_saved(json.decode<Record>(long_twelves_save))
  tab.resize(width, height)
  wait(1s)
  expect scores(tab) == "17 to 29" and tab.texts(css("button")) == ["Play again", "Chart", "Menu"]
  window = window_of(width, height)
  var has_been_seen = [false; 17 + 29 + 13 + 16]
  for _ in 0..8 {
    expect_in_view(tab, "button", window)
    above_buttons = BoundingBox { ..window, height: tab.bounding_box(css(".again")).y }
    for index, item in tab.bounding_boxes(css(".chick, .facts li")) {
      if is_inside(item, above_buttons) { has_been_seen[index] = true }
    }

    tab.scroll_by(css(".again"), 0.0, 150.0)
    wait(300ms)
  }

  expect not has_been_seen.has(false)
}

test "the chart and the ways to it fit 360 pixels across" {
  set_time_limit(120s)
  ended = first_record(:fox, :one_table(12), game => game.is_over())
  tab = open_saved(ended)
  tab.store(:local, "chart/bunny", json.encode(chart_with([(Fact(12, 12), false)])))
  tab.resize(360, 640)
  for target in ["Chart", "Back", "Play again", "Menu", "Chart"] {
    tab.click(target)
    wait(600ms)
    expect_within_width(tab, "button, label, th, h1", window_of(360, 640))
  }

  expect tab.is_visible("Practise the 12s")
  expect not tab.overflows_horizontally(css("html, table, .square"))
  expect_in_view(tab, ".tally", window_of(360, 640))
}
