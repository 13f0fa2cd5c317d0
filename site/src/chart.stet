// One player's tries at each fact, and the rules for which of them count.
import json { Json }
import ./facts { Fact, Tally, all_facts }
import ./numbers { Factor }
import ./record { Deal, TurnId }

// What has happened so far in one turn. Nothing is known of the turns before it, so they're closed.
data Note is Json { number: Int, counted: List<Fact> = [], is_hinted: Bool = false }

const blank_note = Note { number: 0 }

fn Note.allows(self, turn: TurnId, fact: Fact) -> Bool {
  turn.number > @number or (turn.number == @number and not @is_hinted and not @counted.has(fact))
}

// With no fact, this notes a hint.
fn Note.add(edit self, turn: TurnId, tried: Fact?) {
  if turn.number < @number { return }
  if turn.number > @number { self = Note { number: turn.number } }
  if tried is some(fact) { @counted.push_unique(fact) } else { @is_hinted = true }
}

// A note of each turn in one game, since Take back can return to any of them. The opening is all
// that was known of the game when the diary was begun.
data Diary is Json { opening: Note, notes: Map<TurnId, Note> = Map() }

fn Diary.allows(self, turn: TurnId, fact: Fact) -> Bool {
  @opening.allows(turn, fact) and (@notes.get(turn) else blank_note).allows(turn, fact)
}

// A note is kept of the latest turn in every game, and not only in the newest, since a tab that has
// slept may still show any of them. A diary is far larger, so it goes when another game is played.
pub type Chart {
  tallies: Map<Fact, Tally>,
  latest: Map<Deal, Note>,
  diaries: Map<Deal, Diary> = Map(),
}

pub Chart is Json

pub fn Chart.new() -> Chart {
  claim every fact: Fact {
    result.tally(fact) == Tally {} and every turn: TurnId {
      result.would_count(turn, fact, false) and result.would_count(turn, fact, true)
    }
  }

  Chart { tallies: Map(), latest: Map() }
}

pub fn Chart.tally(self, fact: Fact) -> Tally { @tallies.get(fact) else Tally {} }

pub fn Chart.count_learned(self) -> Int {
  all_facts.count(fact => @tally(fact).standing() == :learned)
}

fn Chart.count_tricky(self, factor: Factor) -> Int {
  all_facts.count(
    fact => (fact.small == factor or fact.large == factor) and @tally(fact).standing() == :tricky
  )
}

// The table with the most tricky facts, or the largest of those that tie.
pub fn Chart.table_to_practise(self) -> Factor? {
  claim (result is none) == every fact: Fact { @tally(fact).standing() != :tricky }
  claim if result is some(best) {
    every other: Factor {
      @count_tricky(other) < @count_tricky(best)
        or (@count_tricky(other) == @count_tricky(best) and other <= best)
    }
  }

  var trickiest: Factor? = none, most = 1
  for factor in 2..=12 {
    count = @count_tricky(factor)
    if count >= most { (trickiest, most) = (factor, count) }
  }

  trickiest
}

fn Chart.latest_in(self, deal: Deal) -> Note { @latest.get(deal) else blank_note }

fn Chart.diary_of(self, deal: Deal) -> Diary {
  @diaries.get(deal) else Diary { opening: @latest_in(deal) }
}

// An earlier turn is open again if the game has gone back to it, but not for a tab that's behind.
fn Chart.would_count(self, turn: TurnId, fact: Fact, is_behind: Bool) -> Bool {
  if is_behind {
    @latest_in(turn.deal).allows(turn, fact)
  } else {
    @diary_of(turn.deal).allows(turn, fact)
  }
}

// With no fact, this notes a hint.
fn Chart.note(edit self, turn: TurnId, tried: Fact?, is_behind: Bool) {
  var diary = @diary_of(turn.deal)
  diary.notes.get_or_insert(turn, blank_note).add(turn, tried)
  if not is_behind { @diaries.clear() }
  @diaries[turn.deal] = diary
  @latest.get_or_insert(turn.deal, blank_note).add(turn, tried)
}

pub fn Chart.add_try(
  edit self,
  turn: TurnId,
  tried: Fact,
  is_right: Bool,
  is_behind: Bool = false,
) {
  claim every fact: Fact {
    counts = fact == tried and (old self).would_count(turn, tried, is_behind)
    before = (old self).tally(fact)
    @tally(fact) == if counts { before.after(is_right) } else { before }
  }

  claim spends_only(old self, self, turn, tried, is_behind)

  // No try is taken off, this one can't count twice, and nor can any before it.
  claim every fact: Fact {
    before = (old self).tally(fact)
    @tally(fact).right >= before.right and @tally(fact).wrong >= before.wrong
  }

  claim is_spent(self, turn, tried) and stays_spent(old self, self)

  if @would_count(turn, tried, is_behind) { @tallies[tried] = @tally(tried).after(is_right) }
  @note(turn, tried, is_behind)
}

pub fn Chart.add_hint(edit self, turn: TurnId, is_behind: Bool = false) {
  claim identical(@tallies, old @tallies)
  claim spends_only(old self, self, turn, none, is_behind)
  claim every fact: Fact { is_spent(self, turn, fact) }
  claim stays_spent(old self, self)

  @note(turn, none, is_behind)
}

// The notes stay, so that clearing doesn't make it a new turn.
pub fn Chart.clear(edit self) {
  claim every fact: Fact { @tally(fact) == Tally {} }
  claim identical(@latest, old @latest) and identical(@diaries, old @diaries)

  @tallies.clear()
}

// The fact can't count in this turn, in any tab.
spec fn is_spent(chart: Chart, turn: TurnId, fact: Fact) -> Bool {
  not chart.would_count(turn, fact, false) and not chart.would_count(turn, fact, true)
}

spec fn stays_spent(before: Chart, after: Chart) -> Bool {
  every turn: TurnId {
    every fact: Fact {
      is_spent(after, turn, fact) or not is_spent(before, turn, fact)
    }
  }
}

// What would count after a try at one fact, or after a hint if there's none.
spec fn spends_only(
  before: Chart,
  after: Chart,
  turn: TurnId,
  tried: Fact?,
  is_behind: Bool,
) -> Bool {
  every other: TurnId {
    every fact: Fact {
      is_told = tried is none or tried == fact
      is_same_game = other.deal == turn.deal

      // Tabs that are behind go by a turn's number, and lose the earlier turns too.
      is_closed =
        is_same_game and (other.number < turn.number or (other.number == turn.number and is_told))
      if_behind = before.would_count(other, fact, true) and not is_closed

      // The others lose just this turn. A game that's been replaced is left as it is for those
      // behind.
      if_current = if is_same_game or is_behind {
        before.would_count(other, fact, false) and not (other == turn and is_told)
      } else {
        if_behind
      }

      after.would_count(other, fact, true) == if_behind
        and after.would_count(other, fact, false) == if_current
    }
  }
}
