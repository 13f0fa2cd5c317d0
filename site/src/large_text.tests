// A test can't enlarge the browser's text. The page is measured in rems, so these shrink the window
// in proportion, and 240 × 427 stands for 360 × 640 with 24-pixel text.
import json
import test_tabs { BrowserTab, css }
import ./pages { click_all, open_game, open_saved, take_turn }
import ./record { Record }

with test_tabs

const long_twelves_save: [u8] = embed "saves/long_twelves.json"

fn expect_within(tab: BrowserTab, parts: Str, width: Int) {
  for box in tab.bounding_boxes(css(parts)) {
    expect box.x >= 0.0 and box.x + box.width <= F64(width)
  }
}

test "with 24-pixel text, a phone cuts off no button, choice or count of chicks" {
  set_time_limit(120s)
  tab = open_game(:person)
  take_turn(tab, ["Show my cards", "Card 18", "Egg 9", "Prime egg 2", "Capture"])
  tab.resize(240, 427)
  steps: List<List<Str>> = [
    ["Show my cards"],
    [css(".egg:last-child"), "Crack"],
    ["Menu", "One table"],
    ["Chart"],
  ]
  for presses in steps {
    click_all(tab, presses)
    expect_within(tab, "button, label, .score", 240)
  }

  questions: List<List<Str>> = [["Clear"], ["Back", "New game"]]
  for asking in questions {
    click_all(tab, asking)
    expect_within(tab, ".answers button", 240)
    tab.press("escape")
  }

  ended = open_saved(json.decode<Record>(long_twelves_save))
  ended.resize(240, 427)
  expect_within(ended, "button, .score", 240)
}
