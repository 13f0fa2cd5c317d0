// Whatever has been pressed before it, the strip is true while a move plays out.
import random
import test_tabs { BrowserTab, css, wait }
import ./cast { Rival }
import ./game { Seat }
import ./pages { equation, follow_hint, open_game, open_stuck, prompt }

with test_tabs

fn product_of(side: Str) -> Int? {
  var product = 1
  for factor in side.split_text(" × ") { product *= try factor.to_int() }
  product
}

// A number by itself claims nothing.
fn is_true(strip: Str) -> Bool {
  (left, right) = strip.cut_text(" = ")
  other_side = right else return strip.to_int() is not none
  product_of(left) is not none and product_of(left) == product_of(other_side)
}

fn press_any(tab: BrowserTab, buttons: Str, edit rng: random.Rng) {
  count = tab.count(css(buttons))
  if count > 0 {
    tab.click(css("{buttons}:nth-child({rng.below(count) + 1})"))
  }
}

test "no move is accepted while the strip shows a false multiplication" {
  set_time_limit(120s)
  (rival, seed) = each((Rival.person, 0), (Rival.person, 1), (Rival.fox, 2), (Rival.duck, 3))
  is_stuck = each(true, false)
  tab = if is_stuck { open_stuck(rival, Seat.all[seed % 2]) } else { open_game(rival) }
  var rng = random.new(seed), cheers = Set<Text>()
  for _ in 0..80 {
    if tab.is_visible("Show my cards") { tab.click("Show my cards") }
    match rng.below(8) {
      0..=2 => press_any(tab, ".egg", edit rng)
      3 | 4 => press_any(tab, ".hand button", edit rng)
      5 | 6 => press_any(tab, ".bench button", edit rng)
      else => if tab.is_visible("Hint") { follow_hint(tab) }
    }

    // No move plays out in less than half a second, so each is seen.
    wait(300ms)
    if prompt(tab) is "It's a match!" | "Crack!" | "Plop!" {
      expect is_true(equation(tab))
      cheers.add(prompt(tab))
    }
  }

  expect cheers.has("It's a match!") and (cheers.has("Plop!") or not is_stuck)
}
