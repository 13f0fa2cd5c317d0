// Helpers for the page tests.
import json
import test_tabs { BrowserTab, css, open_blank_tab, open_tab, wait }
import ./cast { Rival }
import ./chart { Chart }
import ./facts { Fact, Tally }
import ./game { Game, Seat }
import ./helpers { chart_with }
import ./record { Record }
import ./saves { stuck_game, under_way, usual_deal }
import ./strategy { choose_move }

// These are the presses for a try at two eggs in the usual deal. The last is the second player's.
pub const right_9_2 = ["Card 18", "Egg 9", "Prime egg 2", "Capture"]
pub const wrong_9_2 = ["Card 12", "Egg 9", "Prime egg 2", "Capture"]
pub const wrong_9_3 = ["Card 12", "Egg 9", "Prime egg 3", "Capture"]
pub const right_3_5 = ["Card 15", "Prime egg 3", "Prime egg 5", "Capture"]

pub const bunnys_turn = "Bunny's turn. No peeking, Bear!"
pub const start_over_question = "Start a new game? This one will be lost."
pub const clear_question = "Clear Bunny's chart?"

// The sound starts off, since a test that makes any has to run in Chromium, which is slower.
pub fn open_saved(saved: Record) -> BrowserTab {
  tab = open_blank_tab()
  tab.store(:local, "game", json.encode(saved))
  tab.store(:local, "muted", "true")
  tab.visit("/")
  tab
}

pub fn open_game(rival: Rival) -> BrowserTab { open_saved(usual_deal(rival)) }
pub fn open_stuck(rival: Rival, seat: Seat) -> BrowserTab { open_saved(stuck_game(rival, seat)) }

// Opens a saved game, or else a page that has none, and makes these presses.
pub fn open_and_press(saved: Record?, targets: [Str]) -> BrowserTab {
  tab = if saved is some(record) { open_saved(record) } else { open_tab("/") }
  click_all(tab, targets)
  tab
}

pub fn saved_in(tab: BrowserTab) -> Record {
  json.decode<Record>(tab.stored(:local, "game") else "")
}

pub fn saved_game(tab: BrowserTab) -> Game {
  saved_in(tab).replay() else panic("the save is spoiled")
}

// Each fact that's been tried on a saved chart, as "2×9 +1 -0" for one right try and no wrong one.
pub fn tries(tab: BrowserTab, player: Str) -> List<Text> {
  saved = json.decode<Chart>(tab.stored(:local, "chart/{player}") else return [])
  var tried = List<Text>()
  for small in 2..=12 {
    for large in small..=12 {
      tally = saved.tally(Fact(small, large))
      if tally != Tally {} { tried.push("{small}×{large} +{tally.right} -{tally.wrong}") }
    }
  }

  tried
}

// Saves a move that the tab doesn't hear of, as if it had been frozen.
pub fn miss_a_move(tab: BrowserTab) {
  game = saved_game(tab)
  var saved = saved_in(tab)
  saved.moves.push(choose_move(game.sight(game.to_move), :sly))
  tab.store(:local, "game", json.encode(saved), is_heard: false)
}

pub fn eggs(tab: BrowserTab) -> Text { tab.texts(css(".egg")).join(" ") }
pub fn cards(tab: BrowserTab) -> Text { tab.texts(css(".hand button.playing-card")).join(" ") }
pub fn pile(tab: BrowserTab) -> Text { tab.texts(css(".pile")).join(" ") }
pub fn equation(tab: BrowserTab) -> Text { tab.texts(css(".equation")).join(" ") }
pub fn news(tab: BrowserTab) -> Text { tab.texts(css(".news")).join(" ") }
pub fn prompt(tab: BrowserTab) -> Text { tab.texts(css(".prompt")).join(" ") }

pub fn scores(tab: BrowserTab) -> Text {
  tab.texts(css(".score")).map(score => "{score.cut(' ').0}").join(" to ")
}

// What a screen reader calls each square of the open chart that has been tried.
pub fn squares(tab: BrowserTab) -> List<Text> {
  expect tab.count(css(".square")) == 121
  var names = List<Text>()
  for row in 2..=12 {
    for product in tab.texts(css("tbody tr:nth-child({row - 1}) .square:not(.not_tried)")) {
      column = (product.to_int() else panic("a square shows its product")) / row
      names.push(tab.name_of(css("#square-{row}-{column}")))
    }
  }

  names
}

pub fn tally_at(tab: BrowserTab, row: Int, column: Int) -> Text {
  tab.click(css("#square-{row}-{column}"))
  tab.texts(css(".tally")).join(" ")
}

pub fn click_all(tab: BrowserTab, targets: [Str]) {
  for target in targets { tab.click(target) }
}

// Taps whatever is at this point of the window, which has to be within the given part of the page.
pub fn tap_at(tab: BrowserTab, part: Str, x: F64, y: F64) {
  box = tab.bounding_box(css(part))
  tab.finger_down(css(part), x - box.x, y - box.y)
  tab.finger_up()
}

// Makes a move, and waits until it has played out.
pub fn take_turn(tab: BrowserTab, targets: [Str]) {
  click_all(tab, targets)
  wait(1450ms)
}

// Two players have to ask for their cards first.
pub fn take_covered_turn(tab: BrowserTab, targets: [Str]) {
  tab.click("Show my cards")
  take_turn(tab, targets)
}

// This is just over the half second in which a press could be the second half of a double one.
pub fn wait_out_double_press() { wait(510ms) }

// Presses a button that has just appeared, late enough that it counts.
pub fn read_and_click(tab: BrowserTab, target: Str) {
  wait_out_double_press()
  tab.click(target)
}

// Chooses the first way to crack an egg, which then starts to play out.
pub fn start_cracking(tab: BrowserTab, egg: Str) {
  click_all(tab, [egg, "Crack"])
  read_and_click(tab, css(".way:first-child"))
}

pub fn crack(tab: BrowserTab, egg: Str) {
  start_cracking(tab, egg)
  wait(1450ms)
}

// Waits long enough that another press isn't half of a double one.
pub fn take_back(tab: BrowserTab) {
  tab.click("Take back")
  wait(600ms)
}

// Bunny cracks 9 into 3 × 3, Bear captures the egg 15, and Bunny captures 2 × 3 × 3.
pub fn open_after_three_moves() -> BrowserTab {
  tab = open_game(:person)
  tab.click("Show my cards")
  crack(tab, "Egg 9")
  take_covered_turn(tab, ["Card 15", "Egg 15", "Capture"])
  click_all(tab, ["Show my cards", "Card 18"])
  for place in 1..=3 { tab.click(css(".egg:nth-child({place})")) }
  take_turn(tab, ["Capture"])
  tab
}

pub fn follow_hint(tab: BrowserTab) {
  click_all(tab, ["Hint", "Hint"])
  if prompt(tab).cut_text(" into ") is (_, some(factors)) {
    tab.click("Crack")
    wait_out_double_press()

    // Another tab's move may have landed meanwhile.
    if tab.is_visible(css(".way")) { tab.click(css(".way b", text: factors.replace(".", ""))) }
  } else {
    tab.click(css(".actions .go"))
  }
}

// The question has gone, and the game that was under way is as it was.
pub fn is_back_at_game(tab: BrowserTab) -> Bool {
  not tab.is_visible(start_over_question) and scores(tab) == "1 to 0" and saved_in(tab) == under_way
}

// 7 × 8 has been learned, with six right tries and one wrong.
pub fn open_learned_chart() -> BrowserTab {
  tab = open_game(:fox)
  history = [true, true, true, false, true, true, true].map(is_right => (Fact(7, 8), is_right))
  tab.store(:local, "chart/bunny", json.encode(chart_with(history)))
  click_all(tab, ["Menu", "Chart"])
  tab
}

// 3 × 9 is tricky, and the game is under way.
pub fn open_chart_in_game() -> BrowserTab {
  tab = open_game(:fox)
  click_all(tab, wrong_9_3)
  take_turn(tab, ["Card 18", "Prime egg 3", "Prime egg 2", "Capture", "Menu", "Chart"])
  tab
}
