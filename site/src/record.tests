import ./strategy { choose_move }

const small_save: [u8] = embed "saves/small.json"
const medium_save: [u8] = embed "saves/medium.json"
const jumbo_save: [u8] = embed "saves/jumbo.json"
const sevens_save: [u8] = embed "saves/sevens.json"

test "a saved game comes back as it was" (level: Level, seed: u32, length: u8) {
  var game = Game(level, seed), record = Record { rival: :fox, level, seed }
  while not game.is_over() and record.moves.size < length {
    move = choose_move(game.sight(game.to_move), :eager)
    game.play(move)
    record.moves.push(move)
  }

  expect json.decode<Record>(json.encode(record)).replay() == game
}

expect Record { rival: :fox, level: :small, seed: 1, moves: [:crack(99, 2)] }.replay() is none

// A save is only a seed and moves. So a change to a deck, the shuffle, the hen or the eggs' ids
// would spoil the games that people have saved, and leave the save's layout as it was.
test "a whole game that an earlier version saved still ends as it did" {
  (saved, chicks, hands) = each(
    (small_save, (6, 17), ([24, 24, 25, 30], [20, 16, 12, 8])),
    (medium_save, (7, 16), ([40, 28, 63, 54], [16, 30, 42, 45])),
    (jumbo_save, (14, 16), ([84, 36, 20, 60], [132, 66, 56, 33])),
    (sevens_save, (7, 11), ([70, 56, 49, 84], [63, 70, 42, 28])),
  )
  ended = json.decode<Record>(saved).replay() else panic("a saved move was refused")
  expect ended.is_over() and (ended.brood(:first).size, ended.brood(:second).size) == chicks
  expect (ended.hand(:first), ended.hand(:second)) == hands
}

test "taking back gives each game that a person moved in, as far as the deal" (
  rival: Rival,
  level: Level,
  seed: u32,
  length: u8,
) {
  var game = Game(level, seed), record = Record { rival, level, seed }, moved_in = List<Game>()
  while game.cards_left() > 1 and record.moves.size < length {
    if rival == :person or game.to_move == :first { moved_in.push(game) }
    move = choose_move(game.sight(game.to_move), :eager)
    game.play(move)
    record.moves.push(move)
  }

  for earlier in reverse moved_in {
    record.take_back(copy record)
    expect record.replay() == earlier
  }

  expect record.take_back(copy record) fails Conflict.nothing_to_take_back
}

test "an earlier version's game can be taken back, unless it's over" {
  var record = json.decode<Record>(each(small_save, medium_save, jumbo_save, sevens_save))
  expect record.take_back(copy record) fails Conflict.nothing_to_take_back
  record.moves.truncate(5)
  record.take_back(copy record)
  expect record.moves.size == 4 and record.has_game()
}

test "a tab that has missed a move, or a move and its undoing, takes nothing back" {
  seen = Record { rival: :person, level: :small, seed: 0, moves: [:crack(1, 3)] }
  var saved = copy seen
  saved.add_move(seen, :capture(0, [4]))
  expect saved.take_back(seen) fails Conflict.fallen_behind
  saved.take_back(copy saved)
  expect saved.moves == seen.moves
  expect saved.take_back(seen) fails Conflict.fallen_behind
}
