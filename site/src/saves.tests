// The saved games that the page tests start from.
import json
import ./cast { Rival }
import ./game { Game, Seat }
import ./levels { Level }
import ./record { Record }
import ./strategy { choose_move }

// The nest has 2, 9, 3, 5, 15 and 6, and the hen goes on with 4, 6 and 15. The hands are
// 24, 18, 12, 9 and 15, 6, 12, 8, and the pile begins with 25, 8 and 30.
pub fn usual_deal(rival: Rival) -> Record { Record { rival, level: :small, seed: 0 } }

// This is the usual deal for two players, after Bunny has captured 9 × 2 with the 18.
pub const under_way = Record {
  rival: :person,
  level: :small,
  seed: 0,
  moves: [:capture(1, [1, 0])],
}

// This is damaged, since its move cracks a prime.
pub const illegal_save = `{"rival":"fox","level":"small","seed":0,"moves":[{"crack":[0,2]}]}`

// The second has the most eggs that turned up in 6,000 Jumbo games, and the third in 6,000 games at
// each table.
pub const crowded_save: [u8] = embed "saves/crowded.json"
pub const fullest_save: [u8] = embed "saves/fullest.json"
pub const fullest_eights_save: [u8] = embed "saves/fullest_eights.json"

// In this game of the 12s, Fennel has just laid the 144, and every crack has the widest label.
pub const largest_egg_save: [u8] = embed "saves/largest_egg.json"

// This game of the 12s against Dot ends 17 to 29, with 13 and 16 multiplications.
pub const long_twelves_save: [u8] = embed "saves/long_twelves.json"

// In this Jumbo game, the first player is stuck after 14 moves, and the second after the last.
pub const stuck_save: Str = embed "saves/stuck.json"

pub fn stuck_game(rival: Rival, seat: Seat) -> Record {
  var saved = Record { ..json.decode<Record>(stuck_save), rival }
  if seat == :first { saved.moves.truncate(14) }
  saved
}

pub fn finished_game(rival: Rival) -> Record { first_record(rival, :small, game => game.is_over()) }

// Lets the page play both sides of one deal after another, until it comes to a wanted position.
pub fn first_record(rival: Rival, level: Level, is_wanted: fn(Game) -> Bool) -> Record {
  for seed in 0..200 {
    var trial = Game(level, seed), found = Record { rival, level, seed }
    while not trial.is_over() {
      move = choose_move(trial.sight(trial.to_move), :eager)
      trial.play(move)
      found.moves.push(move)
      if is_wanted(trial) { return found }
    }
  }

  panic("no game came to that position")
}
