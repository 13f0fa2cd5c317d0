// One player's tries at each fact, and the rules for which of them count.
import json { Json }
import ./facts { Fact, Tally, all_facts }
import ./numbers { Factor }
import ./record { Deal, TurnId }

// What has happened so far in one turn.
data Note is Json { number: Int, counted: List<Fact> = [], is_hinted: Bool = false }

// A note is kept of the latest turn in every game, and not only in the newest, since a tab that has
// slept may still show any of them.
pub type Chart { tallies: Map<Fact, Tally>, latest: Map<Deal, Note> }

pub Chart is Json

pub fn Chart.new() -> Chart {
  claim every fact: Fact {
    result.tally(fact) == Tally {} and every turn: TurnId { result.would_count(turn, fact) }
  }

  Chart { tallies: Map(), latest: Map() }
}

pub fn Chart.tally(self, fact: Fact) -> Tally { @tallies.get(fact) else Tally {} }

pub fn Chart.count_learned(self) -> Int {
  all_facts.count(fact => @tally(fact).standing() == :learned)
}

fn Chart.count_tricky(self, factor: Factor) -> Int {
  all_facts.count(
    fact => (fact.small == factor or fact.large == factor) and @tally(fact).standing() == :tricky
  )
}

// The table with the most tricky facts, or the largest of those that tie.
pub fn Chart.table_to_practise(self) -> Factor? {
  claim (result is none) == every fact: Fact { @tally(fact).standing() != :tricky }
  claim if result is some(best) {
    every other: Factor {
      @count_tricky(other) < @count_tricky(best)
        or (@count_tricky(other) == @count_tricky(best) and other <= best)
    }
  }

  var trickiest: Factor? = none, most = 1
  for factor in 2..=12 {
    count = @count_tricky(factor)
    if count >= most { (trickiest, most) = (factor, count) }
  }

  trickiest
}

fn Chart.would_count(self, turn: TurnId, fact: Fact) -> Bool {
  @note_for(turn) is some(note) and not note.is_hinted and not note.counted.has(fact)
}

// This is none once a later turn has been noted, since what counted in this one is then forgotten.
fn Chart.note_for(self, turn: TurnId) -> Note? {
  match @latest.get(turn.deal) {
    some(note) if note.number > turn.number => none
    some(note) if note.number == turn.number => note
    else => Note { number: turn.number }
  }
}

pub fn Chart.add_try(edit self, turn: TurnId, tried: Fact, is_right: Bool) {
  claim every fact: Fact {
    counts = fact == tried and (old self).would_count(turn, tried)
    before = (old self).tally(fact)
    @tally(fact) == if counts { before.after(is_right) } else { before }
  }

  claim every other: TurnId {
    every fact: Fact {
      is_spent = (other == turn and fact == tried) or is_before(other, turn)
      @would_count(other, fact) == ((old self).would_count(other, fact) and not is_spent)
    }
  }

  // No try is taken off, and this one can't count twice.
  claim every fact: Fact {
    before = (old self).tally(fact)
    @tally(fact).right >= before.right and @tally(fact).wrong >= before.wrong
  }

  claim not @would_count(turn, tried)

  if not @would_count(turn, tried) { return }
  var note = @note_for(turn) else panic("a turn that counts has a note")
  note.counted.push(tried)
  @latest[turn.deal] = note
  @tallies[tried] = @tally(tried).after(is_right)
}

pub fn Chart.add_hint(edit self, turn: TurnId) {
  claim identical(@tallies, old @tallies)
  claim every other: TurnId {
    every fact: Fact {
      is_spent = other == turn or is_before(other, turn)
      @would_count(other, fact) == ((old self).would_count(other, fact) and not is_spent)
    }
  }

  note = @note_for(turn) else return
  @latest[turn.deal] = Note { ..note, is_hinted: true }
}

// The notes stay, so that clearing doesn't make it a new turn.
pub fn Chart.clear(edit self) {
  claim every fact: Fact { @tally(fact) == Tally {} }
  claim identical(@latest, old @latest)

  @tallies.clear()
}

spec fn is_before(one: TurnId, other: TurnId) -> Bool {
  one.deal == other.deal and one.number < other.number
}
