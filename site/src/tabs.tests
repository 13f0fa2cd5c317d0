import test_tabs { css, open_tab }
import ./pages { open_game, scores, take_turn }

with test_tabs

test "a move in a forgotten tab doesn't wipe out the game" {
  (one, other) = (open_game(:person), open_tab("/"))
  take_turn(one, ["Show my cards", "Card 18", "Egg 9", "Prime egg 2", "Capture"])
  take_turn(one, ["Show my cards", "Card 15", "Prime egg 3", "Prime egg 5", "Capture"])
  take_turn(other, [
    "Show my cards",
    css(`[aria-label="Egg 15"]:nth-child(5)`),
    "Crack",
    css(".way"),
  ])
  one.reload()
  expect scores(one) == "1 to 2"
}
