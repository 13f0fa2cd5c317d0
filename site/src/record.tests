import ./strategy { choose_move }

test "a saved game comes back as it was" (level: Level, seed: u32, length: u8) {
  var game = Game(level, seed), record = Record { rival: :fox, level, seed }
  while not game.is_over() and record.moves.size < length {
    move = choose_move(game.sight(game.to_move), :eager)
    game.play(move)
    record.moves.push(move)
  }

  expect json.decode<Record>(json.encode(record)).replay() == game
}

expect Record { rival: :fox, level: :small, seed: 1, moves: [:crack(99, 2)] }.replay() is none
