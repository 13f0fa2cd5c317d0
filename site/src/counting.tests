import test_tabs { BrowserTab, css, open_tab, wait }
import ./game { Game }
import ./pages {
  click_all, equation, miss_a_move, news, open_game, open_saved, read_and_click, right_3_5,
  right_9_2, scores, take_back, take_covered_turn, take_turn, tries, wrong_9_2, wrong_9_3,
}
import ./saves { first_record }

with test_tabs

// Bunny has captured 9 × 2, pressed Hint in the next turn and then gone back to the deal.
const chart_with_diary: Str = embed "saves/chart_with_diary.json"

// Leaves the turn and comes back to it, with no picks.
fn come_back(tab: BrowserTab) -> BrowserTab {
  match each("reload", "menu", "another tab") {
    "reload" => tab.reload()
    "menu" => click_all(tab, ["Menu", "Carry on"])
    else => return open_tab("/")
  }

  for egg in 1..=6 {
    picked = css(".egg:nth-child({egg})[aria-pressed=true]")
    if tab.is_visible(picked) { tab.click(picked) }
  }

  click_all(tab, ["Card 9", "Card 9"])
  tab
}

test "a refused try is saved at once, and the right answer can't replace it in that turn" {
  first = open_game(:fox)
  click_all(first, wrong_9_2)
  expect tries(first, "bunny") == ["2×9 +0 -1"]
  tab = come_back(first)
  take_turn(tab, right_9_2)
  expect scores(tab) == "1 to 0" and tries(tab, "bunny") == ["2×9 +0 -1"]
}

test "another fact still counts after a wrong try, and Fennel's capture counts for nobody" {
  tab = open_game(:fox)
  click_all(tab, wrong_9_2)
  tab.reload()
  take_turn(tab, ["Card 18", "Prime egg 3", "Egg 6", "Capture"])
  wait(10s)
  expect news(tab) == "Fennel captured 2 × 6 = 12 and hatched 1 chick!"
  expect tries(tab, "bunny") == ["2×9 +0 -1", "3×6 +1 -0"] and tries(tab, "bear").is_empty()
}

test "nothing counts but a card and two eggs up to 12" {
  presses: List<List<Str>> = [
    ["Card 9", "Egg 9", "Capture"],
    ["Egg 15", "Crack"],
    ["Card 24", "Prime egg 2", "Egg 15", "Capture"],
    ["Card 24", "Prime egg 2", "Prime egg 3", "Prime egg 5", "Capture"],
    ["Egg 9", "Prime egg 2", "Capture"],
  ]
  tab = open_game(:fox)
  click_all(tab, presses[each(0..5)])
  if tab.is_visible(css(".way")) { read_and_click(tab, css(".way")) }
  wait(10s)
  expect tries(tab, "bunny").is_empty() and tries(tab, "bear").is_empty()
}

test "after a hint, nothing counts in that turn" {
  first = open_game(:fox)
  first.click("Hint")
  tab = if each(true, false) { come_back(first) } else { first }
  take_turn(tab, ["Card 24", "Egg 9", "Prime egg 2", "Capture", "Card 18", "Capture"])
  expect scores(tab) == "1 to 0" and tries(tab, "bunny").is_empty()
}

test "a hint spoils neither an earlier try nor the next turn" {
  tab = open_game(:person)
  tab.click("Show my cards")
  click_all(tab, wrong_9_2)
  take_turn(tab, ["Hint", "Card 9", "Egg 9", "Capture"])
  take_covered_turn(tab, right_3_5)
  click_all(tab, ["Show my cards", "Card 24", "Prime egg 2", "Egg 4", "Capture"])
  expect tries(tab, "bunny") == ["2×4 +0 -1", "2×9 +0 -1"] and tries(tab, "bear") == ["3×5 +1 -0"]
}

test "a capture counts once it lands, and not if it's given back or dropped" {
  tab = open_game(:fox)
  click_all(tab, right_9_2)
  wait(1s)
  expect tries(tab, "bunny").is_empty()
  ending = each("lands", "reload", "new game", "fallen behind")
  match ending {
    "reload" => tab.reload()
    "new game" => click_all(tab, ["Menu", "New game"])
    "fallen behind" => miss_a_move(tab)
    else => {}
  }

  wait(10s)
  expect tries(tab, "bunny").join("") == if ending == "lands" { "2×9 +1 -0" } else { "" }
}

test "a capture that lands in two tabs at once counts once" {
  (one, other) = (open_game(:fox), open_tab("/"))
  click_all(one, right_9_2)
  take_turn(other, right_9_2)
  expect tries(one, "bunny") == ["2×9 +1 -0"]
}

test "a wrong try or a hint leaves another tab's picks and move alone" {
  (one, other) = (open_game(:fox), open_tab("/"))
  click_all(one, ["Card 18", "Prime egg 3", "Egg 6"])
  is_hatching = each(true, false)
  if is_hatching { one.click("Capture") }
  click_all(other, wrong_9_2)
  other.click("Hint")
  expect equation(one) == "3 × 6 = 18"
  if not is_hatching { one.click("Capture") }
  wait(1450ms)
  expect news(other) == "You captured 3 × 6 = 18 and hatched 1 chick!"
}

fn can_capture_12_12(game: Game) -> Bool {
  game.to_move == :first
    and not game.is_over()
    and game.hand(:first).count(card => card == 144) == 1
    and game.nest.eggs[..2].all(egg => egg.number == 12)
}

test "in the 12s, 12 × 12 hatches nothing and counts as right" {
  tab = open_saved(first_record(:duck, :one_table(12), can_capture_12_12))
  take_turn(tab, ["Card 144", css(".egg:nth-child(1)"), css(".egg:nth-child(2)"), "Capture"])
  expect news(tab) == "You captured 12 × 12 = 144, but only primes hatch."
  expect tries(tab, "bunny") == ["12×12 +1 -0"]
}

test "an old save loads with empty charts, and damage to a game or a chart doesn't spread" {
  tab = open_game(:fox)
  old_save = `{"rival":"fox","level":"small","seed":0,"moves":[{"capture":[1,[1,0]]}]}`
  tab.store(:local, "game", old_save)
  tab.reload()
  wait(10s)
  expect scores(tab) == "1 to 2" and tries(tab, "bunny").is_empty()
  click_all(tab, ["Card 24", "Egg 4", "Egg 10", "Capture"])
  damaged = each("game", "chart/bunny", "chart/bear")
  tab.store(:local, damaged, "junk")
  tab.reload()
  expect tab.is_visible("Let's play!") == (damaged == "game")
  expect damaged == "game" or scores(tab) == "1 to 2"
  if damaged == "chart/bunny" {
    take_turn(tab, ["Card 24", "Egg 4", css(".egg:nth-child(2)"), "Capture"])
    expect tries(tab, "bunny") == ["4×6 +1 -0"]
  } else {
    expect tries(tab, "bunny") == ["4×10 +0 -1"]
  }
}

test "a capture that's taken back stays counted, and doesn't count again" {
  first = open_game(:fox)
  take_turn(first, right_9_2)
  take_back(first)
  expect scores(first) == "0 to 0" and tries(first, "bunny") == ["2×9 +1 -0"]
  tab = come_back(first)
  take_turn(tab, ["Card 12", "Prime egg 2", "Egg 9", "Capture", "Card 18", "Capture"])
  expect scores(tab) == "1 to 0" and tries(tab, "bunny") == ["2×9 +1 -0"]
}

test "taking a move back doesn't forget a hint or a wrong try in its turn" {
  tab = open_game(:fox)
  is_hinted = each(true, false)
  click_all(tab, if is_hinted { ["Hint"] } else { wrong_9_2 + ["Egg 9", "Prime egg 2"] })
  take_turn(tab, ["Card 9", "Egg 9", "Capture"])
  wait(10s)
  tab.click("Hint")
  take_back(tab)
  take_turn(tab, right_9_2)
  expect scores(tab) == "1 to 0"
  expect tries(tab, "bunny").join("") == if is_hinted { "" } else { "2×9 +0 -1" }
}

test "another fact counts in a turn that's taken again, and so does the turn that it leads to" {
  tab = open_game(:fox)
  take_turn(tab, right_9_2)
  wait(10s)
  tab.click("Hint")
  take_back(tab)
  take_turn(tab, ["Card 18", "Prime egg 3", "Egg 6", "Capture"])
  wait(10s)
  click_all(tab, ["Card 24", "Egg 9", "Egg 4", "Capture"])
  expect tries(tab, "bunny") == ["2×9 +1 -0", "3×6 +1 -0", "4×9 +0 -1"]
}

test "going back two turns and playing them again, in any order of picks, counts nothing twice" {
  tab = open_game(:fox)
  for first_turn in [right_9_2, ["Prime egg 2", "Egg 9", "Card 18", "Capture"]] {
    take_turn(tab, first_turn)
    wait(10s)
    take_turn(tab, ["Card 24", "Egg 4", css(".egg:nth-child(2)"), "Capture"])
    expect news(tab).starts_with("You captured 4 × 6 = 24")
    take_back(tab)
    take_back(tab)
    expect tries(tab, "bunny") == ["2×9 +1 -0", "4×6 +1 -0"]
  }
}

test "a chart that an earlier version saved remembers the try and the hint in each turn" {
  tab = open_game(:fox)
  tab.store(:local, "game", `{"rival":"fox","level":"small","seed":0,"moves":[],"take_backs":1}`)
  tab.store(:local, "chart/bunny", chart_with_diary)
  tab.reload()
  click_all(tab, wrong_9_3)
  take_turn(tab, ["Card 18", "Prime egg 3", "Prime egg 2", "Capture"])
  wait(10s)
  take_turn(tab, ["Card 24", css(".egg:nth-child(2)"), "Egg 4", "Capture"])
  expect news(tab).starts_with("You captured 4 × 6 = 24")
  expect tries(tab, "bunny") == ["2×9 +1 -0", "3×9 +0 -1"]
}
