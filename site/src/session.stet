// The game that this tab is playing.
import storage
import ./game { Game }
import ./record { Record }

const first_visit = Record { rival: :duck, level: :small, seed: 0 }

live saved = storage.slot("game", first_visit)

pub var game = @saved.value.replay() else Game(first_visit.level, first_visit.seed)
