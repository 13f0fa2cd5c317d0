import json
import random
import test_tabs { BrowserTab, css, open_tab, wait }
import ./cast { Rival }
import ./game { Game, Seat }
import ./moves { legal_moves }
import ./pages {
  click_all, equation, miss_a_move, news, open_game, read_and_click, saved_game, saved_in, scores,
  take_back, take_turn, tries, wait_out_double_press, wrong_9_3,
}
import ./record { Record }

with test_tabs

test "a tab that slept through its turn counts no fact twice, in that turn or the next" {
  (asleep, awake) = (open_game(:fox), open_tab("/"))
  click_all(asleep, wrong_9_3)
  miss_a_move(asleep)
  miss_a_move(asleep)
  awake.reload()
  click_all(awake, ["Card 24", "Egg 9", "Egg 4", "Capture"])
  asleep.click("Capture")
  expect equation(asleep) == "9 × 3 ≠ 12"
  asleep.click("Hint")
  click_all(awake, ["Capture", "Egg 4", "Egg 10", "Capture"])
  expect tries(awake, "bunny") == ["3×9 +0 -1", "4×9 +0 -1", "9×10 +0 -1"]
}

test "a new fact in an earlier turn counts once the game is back there, and not for a sleeping tab" {
  (asleep, awake) = (open_game(:fox), open_tab("/"))
  miss_a_move(asleep)
  miss_a_move(asleep)
  awake.reload()
  awake.click("Hint")
  click_all(asleep, wrong_9_3)
  expect equation(asleep) == "9 × 3 ≠ 12" and tries(awake, "bunny").is_empty()
  click_all(awake, ["Take back", "Card 12", "Egg 9", "Prime egg 5", "Capture"])
  expect tries(awake, "bunny") == ["5×9 +0 -1"]
}

test "a tab that slept through a new deal counts its wrong try once, and not its dropped capture" {
  tab = open_game(:fox)
  dealt = Record { rival: :duck, level: :jumbo, seed: 1 }
  tab.store(:local, "game", json.encode(dealt), is_heard: false)
  click_all(tab, wrong_9_3 + ["Capture"])
  take_turn(tab, ["Card 18", "Prime egg 3", "Prime egg 2", "Capture"])
  expect saved_in(tab) == dealt and tab.texts(css(".coop h2")) == ["You", "Dot"]
  expect tab.texts(css(".egg")) == saved_game(tab).nest.eggs.map(egg => "{egg.number}")
  expect scores(tab) == "0 to 0" and news(tab) == "" and tries(tab, "bunny") == ["3×9 +0 -1"]
}

// A plain model of both charts, which remembers every try and hint of one game.
data Turn { number: Int, eggs: List<Int>, cards: List<Int> }
data Try { turn: Turn, seat: Seat, numbers: List<Int>, is_right: Bool, is_cleared: Bool = false }
data Model { tries: List<Try> = [], hinted_turns: List<Turn> = [] }

fn turn_in(game: Game) -> Turn {
  Turn {
    number: game.turns.size,
    eggs: game.nest.eggs.map(egg => Int(egg.number)).sorted(),
    cards: game.hand(game.to_move).map(card => Int(card)).sorted(),
  }
}

fn Model.add(edit self, turn: Turn, seat: Seat, eggs: [Int], is_right: Bool) {
  numbers = eggs.sorted()
  if numbers.size != 2 or numbers[1] > 12 or @hinted_turns.has(turn) { return }
  if @tries.any(earlier => earlier.turn == turn and earlier.numbers == numbers) { return }
  @tries.push(Try { turn, seat, numbers, is_right })
}

// Plays the saved moves that the game hasn't had yet, and counts each person's capture.
fn Model.add_landed_moves(edit self, edit game: Game, saved: Record) {
  for move in saved.moves[min(game.turns.size, saved.moves.size)..] {
    played_in = turn_in(game)
    game.play(move)
    landed = game.turns.last() else panic("a move was just played")
    if landed.deed is :captured(_, taken) and (landed.seat == :first or saved.rival == :person) {
      @add(played_in, landed.seat, taken.map(egg => Int(egg.number)), true)
    }
  }
}

fn Model.chart(self, seat: Seat) -> List<Text> {
  own = @tries.filter(one => one.seat == seat and not one.is_cleared)
  var lines = List<Text>()
  for numbers in own.map(one => one.numbers).sorted() {
    right = own.count(one => one.numbers == numbers and one.is_right)
    wrong = own.count(one => one.numbers == numbers and not one.is_right)
    lines.push_unique("{numbers[0]}×{numbers[1]} +{right} -{wrong}")
  }

  lines
}

fn pick(tab: BrowserTab, buttons: Str, count: Int, places: [Int]) {
  for place in 0..count {
    target = css("{buttons}:nth-child({place + 1})")
    if (tab.attribute(target, "aria-pressed") == "true") != places.has(place) { tab.click(target) }
  }
}

// A whole turn is a capture that's left to land, and to be answered.
type Step = whole_turn | right_card | other_card | hint | pause | reload | clear | take_back

const steps: List<Step> = [
  :whole_turn, :whole_turn, :whole_turn, :whole_turn, :whole_turn, :right_card, :right_card,
  :other_card, :other_card, :other_card, :pause, :hint, :reload, :clear, :take_back, :take_back,
]

test "whatever two tabs do, the charts agree with a plain model" {
  set_time_limit(120s)
  (rival, seed) = each((Rival.fox, 0), (Rival.duck, 1), (Rival.person, 2), (Rival.person, 3))
  tabs = [open_game(rival), open_tab("/")]
  var rng = random.new(seed), model = Model {}
  for _ in 0..50 {
    if saved_game(tabs[0]).is_over() { break }
    (tab, step) = (tabs[rng.below(2)], steps[rng.below(steps.size)])
    if tab.is_visible("Show my cards") { tab.click("Show my cards") }
    (game, can_pick) = (saved_game(tab), not tab.is_disabled("Hint"))
    (turn, eggs) = (turn_in(game), game.nest.eggs)
    var replayed = copy game
    match step {
      :whole_turn | :right_card | :other_card => {
        choices = legal_moves(game.hand(game.to_move), eggs)
        pairs = choices.filter(move => move is :capture(_, [_, _]))
        captures = choices.filter(move => move is :capture(_, _)) + pairs + pairs
        if can_pick
            and not captures.is_empty()
            and captures[rng.below(captures.size)] is :capture(slot, ids) {
          places = ids.filter_map(id => eggs.find_where(egg => egg.id == id))
          pick(tab, ".hand button", 4, [if step == :other_card { (slot + 1) % 4 } else { slot }])
          pick(tab, ".egg", eggs.size, places)
          tab.click("Capture")
          if equation(tab).contains("≠") {
            model.add(turn, game.to_move, places.map(place => Int(eggs[place].number)), false)
          }
        }

        if step == :whole_turn { wait(6s) }
      }
      :hint => {
        tab.click("Hint")
        if can_pick { model.hinted_turns.push(turn) }
      }
      :pause => wait(3s)
      :reload => tab.reload()
      :take_back => {
        tab.click("Take back")

        // Only go further if that worked, or else a move could land and be taken back unseen.
        if rng.below(2) == 0 and saved_game(tab) != game {
          wait(600ms)
          take_back(tab)
        }
      }
      :clear => {
        seat = Seat.all[rng.below(2)]
        name = Rival.person.name_at(seat)
        click_all(tab, ["Menu", "Chart", name, "Clear"])
        read_and_click(tab, "Clear it")
        model.add_landed_moves(edit replayed, saved_in(tab))
        for edit one in model.tries { one.is_cleared = one.is_cleared or one.seat == seat }
        click_all(tab, ["Back", "Carry on"])
        wait_out_double_press()
      }
    }

    model.add_landed_moves(edit replayed, saved_in(tab))
    expect tries(tab, "bunny") == model.chart(:first) and tries(tab, "bear") == model.chart(:second)
  }

  expect model.tries.any(one => one.is_right) and model.tries.any(one => not one.is_right)
  expect saved_in(tabs[0]).take_backs > 0
}
