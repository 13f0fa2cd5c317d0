// A test can't enlarge the browser's text. The page is measured in rems, so these shrink the window
// in proportion, and 240 × 427 stands for 360 × 640 with 24-pixel text.
import json
import test_tabs { BrowserTab, css }
import ./measuring { expect_within_width, window_of }
import ./pages {
  clear_question, click_all, open_and_press, open_game, open_saved, right_9_2, take_covered_turn,
  wrong_9_3,
}
import ./record { Record }
import ./saves { fullest_save, largest_egg_save, long_twelves_save, stuck_game, usual_deal }

with test_tabs

test "with 24-pixel text, a phone cuts off no button, choice or count of chicks" {
  set_time_limit(120s)
  tab = open_game(:person)
  take_covered_turn(tab, right_9_2)
  tab.resize(240, 427)
  window = window_of(240, 427)
  steps: List<List<Str>> = [
    ["Show my cards"],
    [css(".egg:last-child"), "Crack"],
    ["Menu", "One table"],
    ["Chart"],
  ]
  for presses in steps {
    click_all(tab, presses)
    expect_within_width(tab, "button, label, .score", window)
  }

  questions: List<List<Str>> = [["Clear"], ["Back", "New game"]]
  for asking in questions {
    click_all(tab, asking)
    expect_within_width(tab, ".answers button", window)
    tab.press("escape")
  }

  ended = open_saved(json.decode<Record>(long_twelves_save))
  ended.resize(240, 427)
  expect_within_width(ended, "button, .score", window)
}

type Screen =
  | first_menu
  | deal
  | covered
  | lay
  | fullest_nest
  | seven_ways
  | menu
  | question
  | chart
  | clear_question
  | results

// Each screen has the widest things that it can hold.
fn open_widest(screen: Screen) -> BrowserTab {
  (dealt, stuck) = (usual_deal(:fox), stuck_game(:person, :first))
  to_chart = wrong_9_3[..] + ["Menu", "Chart"]
  every_egg = List.filled_by(24, index => css(".egg:nth-child({index + 1})"))
  match screen {
    :first_menu => open_and_press(none, [])
    :deal => open_and_press(dealt, [])
    :covered => open_and_press(stuck, [])
    :lay => open_and_press(stuck_game(:fox, :first), ["Card 132"])
    :fullest_nest =>
      open_and_press(json.decode<Record>(fullest_save), every_egg.map(egg => egg[..]))
    :seven_ways => open_and_press(json.decode<Record>(largest_egg_save), ["Egg 144", "Crack"])
    :menu => open_and_press(stuck, ["Menu", "One table", "12"])
    :question => open_and_press(stuck, ["Menu", "New game"])
    :chart => open_and_press(dealt, to_chart + [css("#square-12-12")])
    :clear_question => open_and_press(dealt, to_chart + ["Clear"])
    :results => open_and_press(json.decode<Record>(long_twelves_save), [])
  }
}

const boxes_of_text = "h1, h2, h3, p, li, legend, small, footer, th, .coop header, .chunky, .square"

test "with text of any size up to 24 pixels, everything lies within either phone's width" {
  set_time_limit(120s)
  tab = open_widest(Screen.all[each(0..Screen.all.size)])
  parts = "button, label, .playing-card, {boxes_of_text}"
  for (width, height) in [(360, 640), (740, 360)] {
    for text_size in 16..=24 {
      (across, down) = (width * 16 / text_size, height * 16 / text_size)
      tab.resize(across, down)
      expect_within_width(tab, parts, window_of(across, down))
      expect not tab.overflows_horizontally(css(boxes_of_text))
    }
  }
}
