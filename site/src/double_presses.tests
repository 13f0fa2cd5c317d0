// Drawn runs of quick presses, on the buttons that appear when another is pressed.
import json
import random
import test_tabs { BrowserTab, css, wait }
import ./facts { Fact }
import ./helpers { chart_with }
import ./pages {
  cards, click_all, eggs, equation, open_after_three_moves, open_and_press, open_game, prompt,
  wait_out_double_press,
}
import ./record { Record }
import ./saves { finished_game, under_way, usual_deal }

with test_tabs

type Way = mouse | enter | space | finger

const short_gaps: List<Duration> = [0ms, 120ms, 250ms, 450ms]

fn press(tab: BrowserTab, target: Str, way: Way) {
  match way {
    :mouse => tab.click(target)
    :finger => tab.tap(target)
    :enter | :space => tab.press_in(target, way.name)
  }
}

// Goes to where this button shows. 6 × 7 is tricky, so the chart offers Practise.
fn open_before(button: Str, saved: Record?) -> BrowserTab {
  presses: List<Str> = match button {
    "Crack" => ["Show my cards", "Egg 15"]
    "Carry on" | "New game" | "Let's play!" if saved is not none => ["Menu"]
    "Keep playing" | "Start over" => ["Menu", "New game"]
    "Practise the 7s" | "Clear" => ["Menu", "Chart"]
    "Back" => ["Chart"]
    else => []
  }

  tab = open_and_press(saved, presses)
  tab.store(:local, "chart/bunny", json.encode(chart_with([(Fact(6, 7), false)])))

  // Back leads to the board only if another tab has dealt since the results.
  if button == "Back" { tab.store(:local, "game", json.encode(under_way)) }
  wait(1s)
  tab
}

fn saves(tab: BrowserTab) -> List<Text?> {
  ["game", "chart/bunny"].map(key => tab.stored(:local, key))
}

fn expect_answer_after_pause(asker: Str, ways: [Way], seed: Int) {
  saved: Record? = match asker {
    "Let's play!" => none
    "Play again" => finished_game(:fox)
    else => under_way
  }

  // Whatever this tab shows, the saved game is under way, so the button will ask.
  tab = open_before(asker, saved)
  tab.store(:local, "game", json.encode(under_way), is_heard: false)
  (before, answers) = (saves(tab), [css(".answers .go"), css(".answers .bold")])
  var rng = random.new(seed)
  press(tab, asker, ways[rng.below(ways.size)])
  for _ in 0..=rng.below(6) {
    wait(short_gaps[rng.below(short_gaps.size)])
    press(tab, answers[rng.below(2)], ways[rng.below(ways.size)])
    expect tab.count(css("dialog")) == 1 and saves(tab) == before
  }

  wait_out_double_press()
  answer = rng.below(2)
  press(tab, answers[answer], ways[rng.below(ways.size)])
  expect tab.count(css("dialog")) == 0 and (saves(tab) == before) == (answer == 0)
}

test "whatever asks, an answer counts exactly when it follows half a second without a press" {
  set_time_limit(120s)
  asker = each("New game", "Let's play!", "Play again", "Practise the 7s", "Clear")
  expect_answer_after_pause(asker, [:mouse, :enter, :space], each(0..8))
}

test "that holds with fingers too" {
  set_time_limit(120s)
  (asker, seed) = each(("New game", 0), ("Practise the 7s", 1), ("Clear", 2))
  expect_answer_after_pause(asker, [:finger, :finger, :mouse, :enter], seed)
}

// The button brings up Show my cards or a way to crack, which is the bench's first.
fn expect_pause_after(tab: BrowserTab, button: Str, way: Way) {
  press(tab, button, way)
  before = tab.screen()
  for gap in [0ms, 150ms, 300ms] {
    wait(gap)
    press(tab, css(".bench button:first-child"), way)
    expect tab.screen() == before
  }

  wait(60ms)
  press(tab, css(".bench button:first-child"), way)
  expect prompt(tab) == "Crack!" or (before.contains("Show my cards") and cards(tab) != "")
}

test "whatever brings up a covered hand or a crack, the next half second chooses nothing" {
  set_time_limit(120s)
  (dealt, finished) = (usual_deal(:person), finished_game(:person))
  (button, saved) = each(
    ("Crack", dealt),
    ("Carry on", dealt),
    ("Keep playing", under_way),
    ("Start over", under_way),
    ("New game", dealt),
    ("Let's play!", finished),
    ("Play again", finished),
    ("Practise the 7s", dealt),
    ("Back", finished),
  )
  expect_pause_after(open_before(button, saved), button, each(Way.mouse, Way.enter, Way.space))
}

test "that holds when a crack was left half chosen, and for Enter on one of the menu's choices" {
  tab = open_game(:fox)
  click_all(tab, ["Egg 15", "Crack", "Menu"])
  wait(1s)
  expect_pause_after(tab, each("Carry on", "Small"), :enter)
}

test "a press that begins within the half second chooses nothing, however late it ends" {
  button = each("Crack", "Carry on")
  tab = open_before(button, usual_deal(:person))
  tab.press_in(button, "enter")
  (before, choice) = (tab.screen(), css(".bench button:first-child"))
  wait(450ms)
  if each(true, false) {
    tab.key_down("space")
    wait(200ms)
    tab.key_up("space")
  } else {
    tab.hover(choice)
    tab.pointer_down()
    wait(200ms)
    tab.pointer_up()
  }

  expect tab.screen() == before
  tab.click(choice)
  expect tab.screen() != before
}

fn hold_enter_on(tab: BrowserTab, button: Str) {
  tab.focus(button)
  tab.key_down("enter")
  for _ in 0..12 {
    wait(100ms)
    tab.key_repeat("enter")
  }

  tab.key_up("enter")
}

test "Enter that's held down on Crack cracks nothing, and the next Enter does" {
  tab = open_game(:fox)
  tab.click("Egg 15")
  hold_enter_on(tab, "Crack")
  wait(1s)
  expect eggs(tab) == "2 9 3 5 15 6" and tab.texts(css(".way")) == ["3 × 5 37% risk"]
  tab.press("enter")
  expect prompt(tab) == "Crack!" and equation(tab) == "15 = 3 × 5"
}

test "Enter that's held down on Carry on leaves the cards covered" {
  tab = open_game(:person)
  tab.click("Menu")
  hold_enter_on(tab, "Carry on")
  expect tab.is_visible("Show my cards") and cards(tab) == ""
}

test "a run of quick presses on Take back counts as one, however long it lasts" {
  tab = open_after_three_moves()
  tab.focus("Take back")
  for _ in 0..4 {
    tab.press("enter")
    wait(300ms)
  }

  expect eggs(tab) == "2 3 3 3 5 6"
  wait(700ms)
  tab.press("enter")
  expect eggs(tab) == "2 3 3 3 5 15 6"
}

test "Escape from a question holds nothing back, so the cards can be shown at once" {
  tab = open_before("Keep playing", under_way)
  tab.press("escape")
  tab.click("Show my cards")
  expect cards(tab) == "15 6 12 8"
}
