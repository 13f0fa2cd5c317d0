import test_tabs { becomes_true, css, wait }
import ./cast { Rival }
import ./pages {
  cards, click_all, crack, eggs, equation, news, open_game, open_saved, prompt, right_9_2, scores,
  take_turn,
}
import ./record { Record }

with test_tabs

test "the page shows its capture, keeps its hand hidden and can't be interrupted" {
  tab = open_game(:fox)
  take_turn(tab, right_9_2)
  expect prompt(tab) == "Fennel is thinking…"
  wait(1500ms)
  click_all(tab, ["Egg 15", "Card 9", "Capture", "Crack"])
  expect equation(tab) == "3 × 5 = 15" and cards(tab) == "24 25 12 9"
  expect tab.texts(css(`.board [aria-pressed="true"]`)) == ["3", "5"]
  wait(3s)
  expect news(tab) == "Fennel captured 3 × 5 = 15 and hatched 2 chicks!"
  expect tab.texts(css(".score")) == ["1 chick", "2 chicks"]
  expect tab.texts(css(".coop.second .chick")) == ["3", "5"]
}

test "the page thinks, points out its capture and makes it, at a pace that a child can follow" {
  tab = open_game(:fox)
  click_all(tab, right_9_2)
  wait(1400ms)
  expect scores(tab) == "1 to 0" and prompt(tab) == "Fennel is thinking…"
  wait(1s)
  expect equation(tab) == "3 × 5 = 15"
  wait(1500ms)
  expect prompt(tab) == "It's a match!"
  wait(1400ms)
  expect scores(tab) == "1 to 2" and tab.texts(css(".has-turn h2")) == ["You"]
}

test "the page's chicks hatch toward its own coop" {
  tab = open_game(:fox)
  take_turn(tab, right_9_2)
  expect becomes_true(5s, () => tab.count(css(".hatchling.to-second")) == 2)
}

test "a hint in the page's turn tells nothing of its hand" {
  tab = open_game(:fox)
  take_turn(tab, right_9_2)
  tab.click("Hint")
  expect prompt(tab) == "Fennel is thinking…" and equation(tab) == "? × ? = ?"
}

test "a player can't take over the page's crack" {
  tab = open_saved(Record { rival: :duck, level: :small, seed: 7, moves: [:capture(1, [1])] })
  wait(2s)
  tab.click("Crack")
  expect tab.count(css(".way")) == 0 and equation(tab) == "20 = ?"
}

test "a reload in the page's turn carries on from there" {
  tab = open_game(:fox)
  take_turn(tab, right_9_2)
  wait(3s)
  tab.reload()
  wait(20s)
  expect tab.texts(css(".score")) == ["1 chick", "2 chicks"] and eggs(tab) == "15 6 4 6 15 10"
}

// Dot holds 10, 4, 6 and 16, and has seen a 15. The nest has 9, 10, 6, 20, 5 and 18, so a 2 would
// help one 10, three 12s, two 18s and two 20s.
test "the page says how it judged a crack" {
  tab = open_saved(Record { rival: :duck, level: :small, seed: 7, moves: [:capture(1, [1])] })
  wait(2s)
  expect prompt(tab) == "Dot: “This crack helps 8 of the 19 cards I haven't seen.”"
  expect becomes_true(3s, () => equation(tab) == "20 = 2 × 10")
}

test "Fennel pounces on a gift of three eggs, and Dot overlooks even two chicks" {
  (rival, brood, report) = each(
    (Rival.fox, "2 2 3", "Fennel captured 2 × 2 × 3 = 12 and hatched 3 chicks!"),
    (Rival.duck, "", "Dot captured the 15, but only primes hatch."),
  )
  tab = open_game(rival)
  crack(tab, "Egg 6")
  wait(10s)
  expect tab.texts(css(".coop.second .chick")).sorted().join(" ") == brood
  expect news(tab) == report
}
