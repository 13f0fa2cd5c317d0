// One player's tries at each fact, and the rules for which of them count.
//
// A fact counts at most once in a turn, and not after a hint. So beside its tallies, a chart
// remembers which facts each turn has spent. It does that in two ways.
//
// - A *diary* has a note of every turn in a game, since Take back can return to any of them. A tab
//   that's up to date goes by this. It's large, so it goes when another game is played.
// - A *bookmark* is the note of just the latest turn. It's small, so every game keeps one for good,
//   since a tab that has slept may still show any of them. A tab that's behind goes by this.
import json { Json }
import ./facts { Fact, Tally, all_facts }
import ./numbers { Factor }
import ./record { Deal, TurnId }

// A tab is behind if the saved game has changed since it last looked.
pub type Tab = up_to_date | behind

type Event = tried(Fact) | hinted

// What has happened in one turn, which comes after this number of moves.
data Note is Json { number: Int, counted: List<Fact> = [], is_hinted: Bool = false }

const blank_note = Note { number: 0 }

fn Note.allows(self, fact: Fact) -> Bool { not @is_hinted and not @counted.has(fact) }

fn Note.add(edit self, event: Event) {
  match event {
    :tried(fact) => @counted.push_unique(fact)
    :hinted => @is_hinted = true
  }
}

// A bookmark knows nothing of the turns before its own, so it allows nothing in them.
fn bookmark_allows(bookmark: Note, turn: TurnId, fact: Fact) -> Bool {
  turn.number > bookmark.number or (turn.number == bookmark.number and bookmark.allows(fact))
}

fn add_to_bookmark(edit bookmark: Note, turn: TurnId, event: Event) {
  if turn.number > bookmark.number { bookmark = Note { number: turn.number } }
  if turn.number == bookmark.number { bookmark.add(event) }
}

// A diary may be begun partway through a game, so it opens with the bookmark as it was then.
data Diary is Json { opening: Note, notes: Map<TurnId, Note> = Map() }

fn Diary.allows(self, turn: TurnId, fact: Fact) -> Bool {
  bookmark_allows(@opening, turn, fact) and (@notes.get(turn) else blank_note).allows(fact)
}

fn Diary.add(edit self, turn: TurnId, event: Event) {
  @notes.get_or_insert(turn, Note { number: turn.number }).add(event)
}

pub type Chart {
  tallies: Map<Fact, Tally>,
  bookmarks: Map<Deal, Note>,
  diaries: Map<Deal, Diary> = Map(),
}

pub Chart is Json { bookmarks as "latest" }

pub fn Chart.new() -> Chart {
  claim every fact: Fact {
    result.tally(fact) == Tally {} and every turn: TurnId {
      result.would_count(turn, fact, :up_to_date) and result.would_count(turn, fact, :behind)
    }
  }

  Chart { tallies: Map(), bookmarks: Map() }
}

pub fn Chart.tally(self, fact: Fact) -> Tally { @tallies.get(fact) else Tally {} }

pub fn Chart.count_learned(self) -> Int {
  all_facts.count(fact => @tally(fact).standing() == :learned)
}

fn Chart.count_tricky(self, factor: Factor) -> Int {
  all_facts.count(
    fact => (fact.small == factor or fact.large == factor) and @tally(fact).standing() == :tricky
  )
}

// The table with the most tricky facts, or the largest of those that tie.
pub fn Chart.table_to_practise(self) -> Factor? {
  claim (result is none) == every fact: Fact { @tally(fact).standing() != :tricky }
  claim if result is some(best) {
    every other: Factor {
      @count_tricky(other) < @count_tricky(best)
        or (@count_tricky(other) == @count_tricky(best) and other <= best)
    }
  }

  var trickiest: Factor? = none, most = 1
  for factor in 2..=12 {
    count = @count_tricky(factor)
    if count >= most { (trickiest, most) = (factor, count) }
  }

  trickiest
}

fn Chart.bookmark_in(self, deal: Deal) -> Note { @bookmarks.get(deal) else blank_note }

fn Chart.diary_of(self, deal: Deal) -> Diary {
  @diaries.get(deal) else Diary { opening: @bookmark_in(deal) }
}

// An earlier turn is open again if the game has gone back to it, but not for a tab that's behind.
fn Chart.would_count(self, turn: TurnId, fact: Fact, tab: Tab) -> Bool {
  match tab {
    :up_to_date => @diary_of(turn.deal).allows(turn, fact)
    :behind => bookmark_allows(@bookmark_in(turn.deal), turn, fact)
  }
}

// This writes both the diary and the bookmark, since the next try may come from either kind of tab.
fn Chart.remember(edit self, turn: TurnId, event: Event, tab: Tab) {
  var diary = @diary_of(turn.deal)
  diary.add(turn, event)

  // Only a tab that's up to date knows that the other games have been replaced.
  if tab == :up_to_date { @diaries.clear() }
  @diaries[turn.deal] = diary
  add_to_bookmark(edit @bookmarks.get_or_insert(turn.deal, blank_note), turn, event)
}

pub fn Chart.add_try(edit self, turn: TurnId, tried: Fact, is_right: Bool, tab: Tab = :up_to_date) {
  claim every fact: Fact {
    counts = fact == tried and (old self).would_count(turn, tried, tab)
    before = (old self).tally(fact)
    @tally(fact) == if counts { before.after(is_right) } else { before }
  }

  claim spends_just_this_turn(old self, self, turn, :tried(tried))
  claim spends_by_number_if_behind(old self, self, turn, :tried(tried))
  claim spares_other_games(old self, self, turn.deal, tab)

  // No try is taken off, this one can't count twice, and nor can any before it.
  claim every fact: Fact {
    before = (old self).tally(fact)
    @tally(fact).right >= before.right and @tally(fact).wrong >= before.wrong
  }

  claim is_spent(self, turn, tried) and stays_spent(old self, self)

  if @would_count(turn, tried, tab) { @tallies[tried] = @tally(tried).after(is_right) }
  @remember(turn, :tried(tried), tab)
}

pub fn Chart.add_hint(edit self, turn: TurnId, tab: Tab = :up_to_date) {
  claim identical(@tallies, old @tallies)
  claim spends_just_this_turn(old self, self, turn, :hinted)
  claim spends_by_number_if_behind(old self, self, turn, :hinted)
  claim spares_other_games(old self, self, turn.deal, tab)
  claim every fact: Fact { is_spent(self, turn, fact) }
  claim stays_spent(old self, self)

  @remember(turn, :hinted, tab)
}

// The notes stay, so that clearing doesn't make it a new turn.
pub fn Chart.clear(edit self) {
  claim every fact: Fact { @tally(fact) == Tally {} }
  claim identical(@bookmarks, old @bookmarks) and identical(@diaries, old @diaries)

  @tallies.clear()
}

// The fact can't count in this turn, in any tab.
spec fn is_spent(chart: Chart, turn: TurnId, fact: Fact) -> Bool {
  not chart.would_count(turn, fact, :up_to_date) and not chart.would_count(turn, fact, :behind)
}

spec fn stays_spent(before: Chart, after: Chart) -> Bool {
  every turn: TurnId {
    every fact: Fact {
      is_spent(after, turn, fact) or not is_spent(before, turn, fact)
    }
  }
}

// A try stops just its own fact from counting again, and a hint stops every fact.
spec fn spends(event: Event, fact: Fact) -> Bool { event == :tried(fact) or event == :hinted }

// In a tab that's up to date, a try or a hint affects no other turn of that game.
spec fn spends_just_this_turn(before: Chart, after: Chart, turn: TurnId, event: Event) -> Bool {
  every other: TurnId {
    every fact: Fact {
      is_lost = other == turn and spends(event, fact)
      if other.deal == turn.deal {
        after.would_count(other, fact, :up_to_date)
          == (before.would_count(other, fact, :up_to_date) and not is_lost)
      }
    }
  }
}

// A tab that's behind tells turns apart by their number alone, and loses the earlier turns too.
spec fn spends_by_number_if_behind(
  before: Chart,
  after: Chart,
  turn: TurnId,
  event: Event,
) -> Bool {
  every other: TurnId {
    every fact: Fact {
      is_lost = other.number < turn.number or (other.number == turn.number and spends(event, fact))
      if other.deal == turn.deal {
        after.would_count(other, fact, :behind)
          == (before.would_count(other, fact, :behind) and not is_lost)
      }
    }
  }
}

// A try or a hint from a tab that's behind changes nothing in another game. One from a tab that's
// up to date shows that the others have been replaced, so in those every tab counts as behind.
spec fn spares_other_games(before: Chart, after: Chart, deal: Deal, from: Tab) -> Bool {
  every other: TurnId {
    every fact: Fact {
      every tab: Tab {
        counts_as = if from == :up_to_date { Tab.behind } else { tab }
        if other.deal != deal {
          after.would_count(other, fact, tab) == before.would_count(other, fact, counts_as)
        }
      }
    }
  }
}
