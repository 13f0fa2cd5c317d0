import json
import test_tabs { BrowserTab, css, open_tab, wait }
import ./cast { Rival }
import ./game { Game }
import ./pages { eggs, follow_hint, open_game, saved_in, scores, take_turn }
import ./strategy { choose_move }

with test_tabs

test "a move in a forgotten tab doesn't wipe out the game" {
  (one, other) = (open_game(:person), open_tab("/"))
  take_turn(one, ["Show my cards", "Card 18", "Egg 9", "Prime egg 2", "Capture"])
  take_turn(one, ["Show my cards", "Card 15", "Prime egg 3", "Prime egg 5", "Capture"])
  take_turn(other, [
    "Show my cards",
    css(`[aria-label="Egg 15"]:nth-child(5)`),
    "Crack",
    css(".way"),
  ])
  one.reload()
  expect scores(one) == "1 to 2"
}

fn saved_game(tab: BrowserTab) -> Game { saved_in(tab).replay() else panic("the save is spoiled") }

fn shows_saved_game(tab: BrowserTab) -> Bool {
  game = saved_game(tab)

  // An egg that's breaking has its number on each piece.
  numbers = tab.texts(css(".egg")).map(pieces => "{pieces.cut(' ').0}")
  numbers == game.nest.eggs.map(egg => "{egg.number}")
    and scores(tab) == "{game.brood(:first).size} to {game.brood(:second).size}"
}

// Saves a move that the tab doesn't hear of, as if it had been frozen.
fn miss_a_move(tab: BrowserTab) {
  game = saved_game(tab)
  var saved = saved_in(tab)
  saved.moves.push(choose_move(game.sight(game.to_move), :sly))
  tab.store(:local, "game", json.encode(saved), is_heard: false)
}

type Step = move | pause | long_pause | reload | miss

test "whatever two tabs do, no saved move is undone, and they show the saved game" (
  rival: Rival,
  steps: [(Bool, Step); 10],
) {
  set_time_limit(120s)
  tabs = [open_game(rival), open_tab("/")]
  var may_be_behind = false
  for (is_second, step) in steps {
    tab = tabs[Int(is_second)]
    before = saved_in(tab)
    match step {
      :move => {
        if tab.is_visible("Show my cards") { tab.click("Show my cards") }
        follow_hint(tab)
      }
      :pause => wait(800ms)
      :long_pause => wait(4s)
      :reload => tab.reload()
      :miss => miss_a_move(tab)
    }

    after = saved_in(tab)
    expect after.seed == before.seed and after.moves.starts_with(before.moves)
    if after != before { may_be_behind = step == :miss }
    expect may_be_behind or tabs.all(shows_saved_game)
  }
}
