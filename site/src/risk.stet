// What one player can see, and what that says about the other player's next turn.
import ./moves { Hand, chosen, groups_making, hand_size, ids_name_group }
import ./nest { Egg, Nest, chicks_in }
import ./numbers { Number, is_prime, product }

pub data Sight {
  nest: Nest,
  hand: Hand,
  // Each of these is in the other hand or in the pile, and a sight doesn't say which.
  unseen: List<Number>,
  // How many more chicks this player has than the other.
  lead: Int = 0,
} where unseen.size >= hand_size

// What a player would hatch by trying a card on these eggs.
spec fn chicks_from(card: Number, eggs: [Egg], ids: [Int]) -> Int {
  if product(chosen(eggs, ids)) == card { chosen(eggs, ids).count(is_prime) } else { 0 }
}

pub fn most_chicks(card: Number, eggs: [Egg]) -> Int {
  proved require eggs.all_distinct(egg => egg.id)
  claim every ids: List<Int> { chicks_from(card, eggs, ids) <= result }
  claim result == 0 or any ids: List<Int> { chicks_from(card, eggs, ids) == result }

  groups = groups_making(card, eggs)
  hauls = groups.map(group => chicks_in(group).size)
  prove every at, group in groups { hauls[at] == group.map(egg => egg.number).count(is_prime) }
  prove every at, group in groups {
    hauls[at] == chicks_from(card, eggs, group.map(egg => egg.id))
  } by {
    ids_name_group(group, eggs)
  }

  hauls.max() else 0
}

// The chance that a hand dealt from the unseen cards has at least one of some wanted ones.
pub fn chance_of_holding(wanted: Int, unseen: Int) -> F64 {
  require hand_size <= unseen and 0 <= wanted <= unseen

  var chance_of_none = 1.0
  for dealt in 0..hand_size {
    chance_of_none *= F64(max(unseen - wanted - dealt, 0)) / F64(unseen - dealt)
  }

  1.0 - chance_of_none
}

// The chicks that a hand's best capture hatches, averaged over every hand of unseen cards. That's
// the chance of at least one chick, plus the chance of at least two, and so on.
pub fn expected_gift(eggs: [Egg], unseen: [Number]) -> F64 {
  proved require eggs.all_distinct(egg => egg.id)

  hauls = unseen.map(card => most_chicks(card, eggs))
  var expected = 0.0
  for least in 1..=(hauls.max() else 0) {
    expected += chance_of_holding(hauls.count(haul => haul >= least), unseen.size)
  }

  expected
}

pub fn Sight.has_one_card_left(self) -> Bool { @unseen.size == hand_size + 1 }

// Playing this card would put its holder ahead of a player who has this lead. A card that captures
// nothing is still played, as an egg, if there's nothing to crack.
pub spec fn finishes_ahead(card: Number, eggs: [Egg], lead: Int) -> Bool {
  (lead < 0 and eggs.all(egg => is_prime(egg.number))) or any ids: List<Int> {
    product(chosen(eggs, ids)) == card and chosen(eggs, ids).count(is_prime) > lead
  }
}

// Whether this card would let the other player draw the last card and win, with or without a chick.
pub fn Sight.loses_to(self, card: Number, eggs: [Egg]) -> Bool {
  proved require eggs.all_distinct(egg => egg.id)
  claim result == (@has_one_card_left() and finishes_ahead(card, eggs, @lead))

  if not @has_one_card_left() { return false }
  groups = groups_making(card, eggs)
  prove every group in groups { product(chosen(eggs, group.map(egg => egg.id))) == card } by {
    ids_name_group(group, eggs)
  }

  can_be_played = not groups.is_empty() or eggs.all(egg => is_prime(egg.number))
  can_be_played and most_chicks(card, eggs) > @lead
}

pub fn Sight.cards_helped_by(self, id: Int, factor: Number) -> List<Number> {
  var after = copy @nest
  _ = after.crack(id, factor) catch _ { panic("only a legal crack can be judged") }
  @cards_helped(after)
}

// Some capture with this card now hatches more than any did before.
spec fn gains_chicks(card: Number, before: [Egg], after: [Egg]) -> Bool {
  any ids: List<Int> {
    every earlier: List<Int> {
      chicks_from(card, after, ids) > chicks_from(card, before, earlier)
    }
  }
}

// The unseen cards that would hatch more chicks from another nest than from this one, or would win.
fn Sight.cards_helped(self, after: Nest) -> List<Number> {
  claim every card: Number {
    is_helped = gains_chicks(card, @nest.eggs, after.eggs)
      or (@has_one_card_left() and finishes_ahead(card, after.eggs, @lead))
    result.has(card) == (is_helped and @unseen.has(card))
      and result.count_of(card) == if is_helped { @unseen.count_of(card) } else { 0 }
  }

  @unseen.filter(
    card => @loses_to(card, after.eggs)
      or most_chicks(card, after.eggs) > most_chicks(card, @nest.eggs)
  )
}
