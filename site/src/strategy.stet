// How the page chooses a move. It's given a Sight and never the Game, so it can't peek.
import ./moves { Move, hand_size, is_legal, legal_moves }
import ./nest { Nest, chicks_in, id_after }
import ./numbers { Number }
import ./risk { Sight, chance_of_holding, expected_gift, most_chicks }

// A player overlooks a capture of more eggs than their largest group, or chicks than their haul.
// Caution is how much a chick for the other player counts, against one of your own.
// Dread is how many chicks it's worth to keep them from winning with their next move.
pub table Style | largest_group: Int | largest_haul: Int | caution: F64 | dread: F64 {
  eager         | 2                  | 1                 | 0.4          | 0.0
  sly           | 7                  | 7                 | 1.0          | 50.0
}

// A chick that's only prepared counts for half, since the other player moves first.
const hope = 0.5

// This outweighs any haul or dread, so a player never ends the game to lose it if they can go on.
const final_chick = 100.0

// How things would stand after a move, before a card is drawn or the hen lays.
data Outlook { nest: Nest, kept: List<Number>, hatched: Int = 0 }

pub fn choose_move(sight: Sight, style: Style) -> Move {
  claim is_legal(result, sight.hand, sight.nest.eggs)
  claim never panics except [id_after, "deep recursion"]
  claim terminates

  choices = legal_moves(sight.hand, sight.nest.eggs)
  ranks = choices.map(move => rank_of(sight, move, style))
  choices[ranks.find_max_by(rank => rank) else panic("there is always a legal move")]
}

// A player who is left with only moves that they overlook takes as few extra chicks as they can.
fn rank_of(sight: Sight, move: Move, style: Style) -> (Bool, Int, F64) {
  after = imagine(sight, move) catch _ { panic("a legal move was refused") }
  group = if move is :capture(_, ids) { ids.size } else { 0 }
  extra_chicks = max(after.hatched - style.largest_haul, 0)
  is_noticed = group <= style.largest_group and extra_chicks == 0
  (is_noticed, -extra_chicks, score(sight, after, style))
}

fn score(sight: Sight, after: Outlook, style: Style) -> F64 {
  draws_last_card = after.kept.size < hand_size and sight.has_one_card_left()
  if draws_last_card { return final_chick * (F64(sight.lead) + F64(after.hatched)) }

  prepared = after.kept.map(card => most_chicks(card, after.nest.eggs)).max() else 0
  gift = expected_gift(after.nest.eggs, sight.unseen)
  winning_cards = sight.unseen.count(card => sight.loses_to(card, after.nest.eggs))
  danger = chance_of_holding(winning_cards, sight.unseen.size)
  F64(after.hatched) + hope * F64(prepared) - style.caution * gift - style.dread * danger
}

fn imagine(sight: Sight, move: Move) -> Outlook {
  var after = Outlook { nest: sight.nest, kept: sight.hand }
  match move {
    :capture(slot, ids) =>
      after.hatched = chicks_in(after.nest.capture(after.kept.remove(slot), ids)).size
    :crack(id, factor) => _ = after.nest.crack(id, factor)
    :lay(slot) => after.nest.lay(after.kept.remove(slot))
  }

  after
}
