import test_tabs
import ./pages { click_all, open_game }
import ./speaker { Speaker, Tone }

with test_tabs, Speaker = Ear {}

// Counts the tones that the speaker has been given since it was turned on.
type Ear { is_on: Bool = false, tones: Int = 0 }

Ear is Speaker {
  fn turn_on(edit self) { @is_on = true }
  fn play(edit self, _tone: Tone) { @tones += Int(@is_on) }
}

test "a capture has two chimes, and a cheep for each chick" {
  tab = open_game(:fox)
  click_all(tab, ["Turn sound on", "Card 18", "Egg 9", "Prime egg 2", "Capture"])
  expect Speaker.tones == 3
}

test "turning the sound off stops the cheeps that are still to come" {
  tab = open_game(:fox)
  click_all(tab, ["Turn sound on", "Card 18", "Egg 9", "Prime egg 2", "Capture", "Turn sound off"])
  expect Speaker.tones == 0
}
