// Who is playing.
import json { Json }
import ./game { Seat }
import ./strategy { Style }

// A rival with no style is a second person at the same screen.
pub table Rival | title: Str    | detail: Str    | style: Style? {
  duck          | "Dot"         | "Easy to beat" | Style.eager
  fox           | "Fennel"      | "Hard to beat" | Style.sly
  person        | "Two players" | "One screen"   | none
}

pub Rival is Json

pub fn Rival.name_at(self, seat: Seat) -> Text {
  match (self, seat) {
    (:person, :first) => "Bunny"
    (:person, :second) => "Bear"
    (_, :first) => "You"
    (_, :second) => @title
  }
}
