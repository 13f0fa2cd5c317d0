// Double presses, under each of the three waits in double_press.stet.
import json
import random
import test_tabs { BrowserTab, css, wait }
import ./facts { Fact }
import ./helpers { chart_with }
import ./pages {
  bunnys_turn, cards, clear_question, click_all, eggs, equation, is_back_at_game,
  open_after_three_moves, open_and_press, open_chart_in_game, open_game, open_learned_chart,
  open_saved, prompt, right_9_2, saved_in, scores, start_over_question, take_covered_turn,
  take_turn, tap_at, tries, wait_out_double_press,
}
import ./record { Record }
import ./saves { finished_game, under_way, usual_deal }

with test_tabs

type Way = mouse | enter | space | finger

fn press(tab: BrowserTab, target: Str, way: Way) {
  match way {
    :mouse => tab.click(target)
    :finger => tab.tap(target)
    :enter | :space => tab.press_in(target, way.name)
  }
}

// The press lasts a fifth of a second. Space goes to whatever has the focus.
fn press_slowly(tab: BrowserTab, target: Str, by_key: Bool) {
  if by_key {
    tab.key_down("space")
    wait(200ms)
    tab.key_up("space")
  } else {
    tab.hover(target)
    tab.pointer_down()
    wait(200ms)
    tab.pointer_up()
  }
}

fn hold_enter_on(tab: BrowserTab, button: Str) {
  tab.focus(button)
  tab.key_down("enter")
  for _ in 0..12 {
    wait(100ms)
    tab.key_repeat("enter")
  }

  tab.key_up("enter")
}

// Goes to where this button shows. 6 × 7 is tricky, so the chart offers Practise.
fn open_before(button: Str, saved: Record?) -> BrowserTab {
  presses: List<Str> = match button {
    "Crack" => ["Show my cards", "Egg 15"]
    "Carry on" | "New game" | "Let's play!" if saved is not none => ["Menu"]
    "Keep playing" | "Start over" => ["Menu", "New game"]
    "Practise the 7s" | "Clear" => ["Menu", "Chart"]
    "Back" => ["Chart"]
    else => []
  }

  tab = open_and_press(saved, presses)
  tab.store(:local, "chart/bunny", json.encode(chart_with([(Fact(6, 7), false)])))

  // Back leads to the board only if another tab has dealt since the results.
  if button == "Back" { tab.store(:local, "game", json.encode(under_way)) }
  wait(1s)
  tab
}

// A question's wait.

const short_gaps: List<Duration> = [0ms, 120ms, 250ms, 450ms]

fn saves(tab: BrowserTab) -> List<Text?> {
  ["game", "chart/bunny"].map(key => tab.stored(:local, key))
}

fn expect_answer_after_pause(asker: Str, ways: [Way], seed: Int) {
  saved: Record? = match asker {
    "Let's play!" => none
    "Play again" => finished_game(:fox)
    else => under_way
  }

  // Whatever this tab shows, the saved game is under way, so the button will ask.
  tab = open_before(asker, saved)
  tab.store(:local, "game", json.encode(under_way), is_heard: false)
  (before, answers) = (saves(tab), [css(".answers .go"), css(".answers .bold")])
  var rng = random.new(seed)
  press(tab, asker, ways[rng.below(ways.size)])
  for _ in 0..=rng.below(6) {
    wait(short_gaps[rng.below(short_gaps.size)])
    press(tab, answers[rng.below(2)], ways[rng.below(ways.size)])
    expect tab.count(css("dialog")) == 1 and saves(tab) == before
  }

  wait_out_double_press()
  answer = rng.below(2)
  press(tab, answers[answer], ways[rng.below(ways.size)])
  expect tab.count(css("dialog")) == 0 and (saves(tab) == before) == (answer == 0)
}

test "whatever asks, an answer counts exactly when it follows half a second without a press" {
  set_time_limit(120s)
  asker = each("New game", "Let's play!", "Play again", "Practise the 7s", "Clear")
  expect_answer_after_pause(asker, [:mouse, :enter, :space], each(0..8))
}

test "with fingers too, an answer counts exactly when it follows half a second without a press" {
  set_time_limit(120s)
  (asker, seed) = each(("New game", 0), ("Practise the 7s", 1), ("Clear", 2))
  expect_answer_after_pause(asker, [:finger, :finger, :mouse, :enter], seed)
}

test "a double click on New game doesn't answer the question" {
  (width, height) = each((360, 640), (360, 900), (740, 360), (1280, 800))
  tab = open_saved(under_way)
  tab.resize(width, height)
  tab.click("Menu")
  wait(1s)
  tab.double_click("New game")
  wait(1s)
  expect tab.is_visible(start_over_question) and tab.is_focused("Keep playing")
}

test "a double press of a key on New game doesn't answer the question" {
  key = each("enter", "space")
  tab = open_saved(under_way)
  tab.click("Menu")
  tab.press_in("New game", key)
  wait(200ms)
  tab.press(key)
  wait(1s)
  expect tab.is_visible(start_over_question)
  tab.press(key)
  expect is_back_at_game(tab)
}

// Start over appears under both points. Stet drops a tap as near as 579 by itself.
test "two or three unsteady taps on New game don't answer the question" {
  set_time_limit(120s)
  (gap, x) = each((120ms, 607.0), (250ms, 607.0), (450ms, 607.0), (450ms, 579.0))
  tab = open_saved(under_way)
  tab.resize(1024, 768)
  tab.click("Menu")
  wait(1s)
  tap_at(tab, "main", 577.0, 430.0)
  wait(gap)
  tap_at(tab, "dialog", x, 430.0)
  expect tab.is_visible(start_over_question) and saved_in(tab) == under_way
  wait(300ms)
  tab.tap("Start over")
  expect tab.is_visible(start_over_question) and saved_in(tab) == under_way
  wait(1s)
  tab.tap("Start over")
  expect scores(tab) == "0 to 0"
}

test "Enter, Tab and Enter on New game don't answer the question, though Escape works at once" {
  tab = open_saved(under_way)
  tab.click("Menu")
  tab.press_in("New game", "enter")
  tab.press("tab")
  expect tab.is_focused("Start over")
  tab.press("enter")
  expect tab.is_visible(start_over_question)
  tab.press("escape")
  expect is_back_at_game(tab)
}

test "a press on Start over that begins within the half second and ends after it is ignored" {
  tab = open_saved(under_way)
  click_all(tab, ["Menu", "New game"])
  wait(450ms)
  by_key = each(true, false)
  if by_key { tab.focus("Start over") }
  press_slowly(tab, "Start over", by_key)
  expect tab.is_visible(start_over_question) and saved_in(tab) == under_way
}

test "a double click on Clear doesn't answer the question" {
  set_time_limit(120s)
  (width, height) = each((360, 640), (740, 360))
  tab = open_learned_chart()
  tab.resize(width, height)
  wait(1s)
  tab.double_click("Clear")
  wait(1s)
  expect tab.is_visible(clear_question) and tab.is_focused("Keep it")
}

test "a double press of a key on Clear doesn't answer the question" {
  key = each("enter", "space")
  tab = open_learned_chart()
  tab.press_in("Clear", key)
  wait(200ms)
  tab.press(key)
  wait(1s)
  expect tab.is_visible(clear_question)
}

test "a tap on Clear it, a quarter of a second after Clear, clears nothing" {
  set_time_limit(120s)
  tab = open_game(:person)
  take_covered_turn(tab, right_9_2 + ["Menu", "Chart"])
  tab.tap("Clear")
  wait(250ms)
  tab.tap("Clear it")
  expect tab.is_visible(clear_question) and tries(tab, "bunny") == ["2×9 +1 -0"]
  wait(1s)
  tab.tap("Clear it")
  expect not tab.is_visible(clear_question) and tries(tab, "bunny").is_empty()
}

test "a double press on Practise doesn't answer, and Keep playing or Escape goes to the game" {
  tab = open_chart_in_game()
  tab.press_in("Practise the 9s", "enter")
  wait(200ms)
  tab.press("enter")
  wait(1s)
  expect tab.is_visible(start_over_question)
  tab.press(each("enter", "escape"))
  expect scores(tab) == "1 to 0" and tab.texts(css("h1")) == ["Crack the Number Eggs"]
}

// The bench's wait.

// The button brings up Show my cards or a way to crack, which is the bench's first.
fn expect_pause_after(tab: BrowserTab, button: Str, way: Way) {
  press(tab, button, way)
  before = tab.screen()
  for gap in [0ms, 150ms, 300ms] {
    wait(gap)
    press(tab, css(".bench button:first-child"), way)
    expect tab.screen() == before
  }

  wait(60ms)
  press(tab, css(".bench button:first-child"), way)
  expect prompt(tab) == "Crack!" or (before.contains("Show my cards") and cards(tab) != "")
}

test "whatever brings up a covered hand or a crack, the next half second chooses nothing" {
  set_time_limit(120s)
  (dealt, finished) = (usual_deal(:person), finished_game(:person))
  (button, saved) = each(
    ("Crack", dealt),
    ("Carry on", dealt),
    ("Keep playing", under_way),
    ("Start over", under_way),
    ("New game", dealt),
    ("Let's play!", finished),
    ("Play again", finished),
    ("Practise the 7s", dealt),
    ("Back", finished),
  )
  expect_pause_after(open_before(button, saved), button, each(Way.mouse, Way.enter, Way.space))
}

test "going back from the menu to a half-chosen crack chooses nothing for half a second" {
  tab = open_game(:fox)
  click_all(tab, ["Egg 15", "Crack", "Menu"])
  wait(1s)
  expect_pause_after(tab, each("Carry on", "Small"), :enter)
}

test "a press on the bench that begins within the half second is ignored, however late it ends" {
  button = each("Crack", "Carry on")
  tab = open_before(button, usual_deal(:person))
  tab.press_in(button, "enter")
  (before, choice) = (tab.screen(), css(".bench button:first-child"))
  wait(450ms)
  press_slowly(tab, choice, by_key: each(true, false))
  expect tab.screen() == before
  tab.click(choice)
  expect tab.screen() != before
}

// The second click lands on 3 × 6 at one width, and on Back at the other.
test "a double click on Crack doesn't choose for the player" {
  tab = open_saved(Record { rival: :fox, level: :small, seed: 2 })
  tab.resize(each(390, 1280), 740)
  tab.click("Egg 18")
  tab.double_click("Crack")
  wait(1s)
  expect tab.texts(css(".way b")) == ["2 × 9", "3 × 6"]
}

// On a phone, 3 × 5 appears under Crack's left end, and Back under its right.
test "a double press on Crack leaves the risk to be read" {
  set_time_limit(120s)
  tab = open_game(:fox)
  tab.click("Egg 15")
  way = each("enter", "space", "right, then left", "left, then right")
  if way is "enter" | "space" {
    tab.press_in("Crack", way)
    wait(150ms)
    tab.press(way)
  } else {
    tab.resize(360, 640)
    box = tab.bounding_box("Crack")
    (left, right) = (box.x + 8.0, box.x + box.width - 8.0)
    for x in if way == "left, then right" { [left, right] } else { [right, left] } {
      tap_at(tab, "main", x, box.y + 10.0)
      wait(150ms)
    }
  }

  wait(1s)
  expect eggs(tab) == "2 9 3 5 15 6" and tab.texts(css(".way")) == ["3 × 5 37% risk"]
  take_turn(tab, [css(".way")])
  expect eggs(tab) == "2 9 3 5 3 5 6"
}

test "a double press on Carry on or Keep playing leaves the cards covered" {
  tab = open_game(:person)
  take_covered_turn(tab, right_9_2)
  tab.click("Menu")
  way_back = each("Carry on", "Keep playing")
  if way_back == "Keep playing" { tab.click("New game") }
  wait(1s)
  tab.press_in(way_back, "enter")
  wait(150ms)
  tab.press("enter")
  wait(1s)
  expect prompt(tab) == "Bear's turn. No peeking, Bunny!" and cards(tab) == ""
  tab.press("enter")
  expect cards(tab) == "15 6 12 8"
}

test "Enter that's held down on Crack cracks nothing, and the next Enter does" {
  tab = open_game(:fox)
  tab.click("Egg 15")
  hold_enter_on(tab, "Crack")
  wait(1s)
  expect eggs(tab) == "2 9 3 5 15 6" and tab.texts(css(".way")) == ["3 × 5 37% risk"]
  tab.press("enter")
  expect prompt(tab) == "Crack!" and equation(tab) == "15 = 3 × 5"
}

test "Enter that's held down on Carry on leaves the cards covered" {
  tab = open_game(:person)
  tab.click("Menu")
  hold_enter_on(tab, "Carry on")
  expect tab.is_visible("Show my cards") and cards(tab) == ""
}

test "Escape from a question holds nothing back, so the cards can be shown at once" {
  tab = open_before("Keep playing", under_way)
  tab.press("escape")
  tab.click("Show my cards")
  expect cards(tab) == "15 6 12 8"
}

// Take back's wait.

test "a double press on Take back counts as one, and uncovers nothing" {
  tab = open_after_three_moves()
  if each(true, false) { tab.click("Show my cards") }
  wait(1s)
  match each("one key", "mouse", "finger", "enter", "space", "held") {
    "one key" => tab.press_in("Take back", "enter")
    "mouse" => tab.double_click("Take back")
    "finger" => for _ in 0..2 {
      tab.tap("Take back")
      wait(200ms)
    }
    "held" => {
      tab.focus("Take back")
      tab.key_down("enter")
      wait(700ms)
      tab.key_repeat("enter")
      tab.key_up("enter")
    }
    key => {
      tab.press_in("Take back", key)
      wait(200ms)
      tab.press(key)
    }
  }

  wait(1s)
  expect eggs(tab) == "2 3 3 3 5 6" and prompt(tab) == bunnys_turn and cards(tab) == ""

  // The button still has the focus, so the next key goes further back.
  tab.press("enter")
  expect eggs(tab) == "2 3 3 3 5 15 6"
}

test "a run of quick presses on Take back counts as one, however long it lasts" {
  tab = open_after_three_moves()
  tab.focus("Take back")
  for _ in 0..4 {
    tab.press("enter")
    wait(300ms)
  }

  expect eggs(tab) == "2 3 3 3 5 6"
  wait(700ms)
  tab.press("enter")
  expect eggs(tab) == "2 3 3 3 5 15 6"
}
