// The sentences that the page says about a game.
import ./cast { Rival }
import ./facts { Tally }
import ./game { Deed, Seat, Turn }
import ./moves { Move }
import ./nest { chicks_in, numbers_on }
import ./numbers { Factor, Number, multiply }

pub fn times(factors: [Number]) -> Text { factors.map(factor => "{factor}").join(" × ") }

pub fn report(name: Str, deed: Deed) -> Text {
  match deed {
    :captured(card, eggs) => {
      group = if eggs.size == 1 {
        "the {card}"
      } else {
        "{times(numbers_on(eggs).sorted())} = {card}"
      }

      "{name} captured {group}{hatching(chicks_in(eggs).size)}"
    }
    :cracked(left, right) =>
      "{name} cracked {left.number * right.number} into {left.number} × {right.number}."
    :laid(card) => "{name} laid the {card} card as a new egg."
  }
}

fn hatching(chicks: Int) -> Text {
  if chicks == 0 { ", but only primes hatch." } else { " and hatched {count_chicks(chicks)}!" }
}

pub fn count_chicks(count: Int) -> Text { count.with_noun("chick", "chicks") }

// Says what a group really makes, and notices a child who has added in place of multiplying.
pub fn wrong_product(factors: [Number], card: Number) -> Text {
  if factors is [only] {
    return "That egg is {only}, and your card is {card}. Try again!"
  }

  product = multiply(factors) else return "Those eggs make more than a million! Try fewer."
  advice = if factors.sum(factor => Int(factor)) == card {
    "Multiply, don't add!"
  } else {
    "Try again!"
  }

  "{times(factors)} makes {product.with_commas()}, not {card}. {advice}"
}

pub fn uncrackable(prime: Number) -> Text {
  "{prime} is prime: only 1 × {prime} makes it. It won't crack, but it can hatch!"
}

// Only a certainty is called 100%.
pub fn risk_label(chance: F64) -> Text {
  if chance == 0.0 { return "No risk" }
  percent = if chance < 1.0 { min(100.0 * chance, 99.0) } else { 100.0 }
  "{percent.to_fixed(0)}% risk"
}

pub table cheer(deed: Deed) -> Str {
  :captured(_, _) => "It's a match!"
  :cracked(_, _)  => "Crack!"
  :laid(_)        => "Plop!"
}

pub fn musing(name: Str, helped: Int, unseen: Int) -> Text {
  count = if helped == 0 { "none" } else { "{helped}" }
  "{name}: “This crack helps {count} of the {unseen} cards I haven't seen.”"
}

pub fn riddle(card: Number, eggs: Int) -> Text {
  "Can you make {card} with {eggs.with_noun("egg", "eggs")}? Press Hint again to see."
}

pub fn suggestion(move: Move, picked: [Number]) -> Text {
  match move {
    :capture(_, _) => "Try {times(picked)}. Press Capture!"
    :crack(_, factor) => "Try cracking {picked[0]} into {factor} × {picked[0] / factor}."
    :lay(_) => "Try laying this card as an egg."
  }
}

pub fn chart_title(player: Seat) -> Text { "{Rival.person.name_at(player)}'s chart" }

pub fn times_fact(one: Factor, other: Factor) -> Text { "{one} × {other} = {one * other}" }

pub fn tries_at(one: Factor, other: Factor, tally: Tally) -> Text {
  "{times_fact(one, other)}: {tally.right} right, {tally.wrong} wrong"
}

// The multiplications in a player's captures and cracks, once each, from the smallest product up.
pub fn facts_found(turns: [Turn], seat: Seat) -> List<Text> {
  var facts = List<(Int, List<Number>)>()
  for turn in turns {
    if turn.seat == seat and fact_in(turn.deed) is some(fact) { facts.push_unique(fact) }
  }

  facts.sorted().map(((product, factors)) => "{times(factors)} = {product}")
}

fn fact_in(deed: Deed) -> (Int, List<Number>)? {
  match deed {
    :captured(card, eggs) if eggs.size > 1 => (card, numbers_on(eggs).sorted())
    :cracked(left, right) => (left.number * right.number, numbers_on([left, right]).sorted())
    else => none
  }
}
