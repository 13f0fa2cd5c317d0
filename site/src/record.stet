// What's saved of a game. Its moves are played again to load it, so a save can't break the rules.
import json { Json }
import ./cast { Rival }
import ./game { Game }
import ./levels { Level }
import ./moves { Move }

pub data Record is Json { rival: Rival, level: Level, seed: Int, moves: List<Move> = [] }

// This is none if one of the moves isn't allowed.
pub fn Record.replay(self) -> Game? {
  var replayed = Game(@level, @seed)
  for move in @moves {
    replayed.play(move) catch _ { return none }
  }

  replayed
}
