import test_tabs { wait }
import ./pages { click_all, follow_hint, open_game, right_9_2 }
import ./speaker { Speaker, Tone }

with test_tabs, Speaker = Ear {}

// Counts the tones that the speaker has been given since it was turned on.
type Ear { is_on: Bool = false, tones: Int = 0 }

Ear is Speaker {
  fn turn_on(edit self) { @is_on = true }
  fn turn_off(edit self) { self = Ear {} }
  fn play(edit self, _tone: Tone) { @tones += Int(@is_on) }
}

test "a capture has two chimes, and a cheep for each chick" {
  tab = open_game(:fox)
  click_all(tab, ["Turn sound on"] + right_9_2)
  expect Speaker.tones == 3
}

test "turning the sound off stops the cheeps that are still to come" {
  tab = open_game(:fox)
  click_all(tab, ["Turn sound on"] + right_9_2 + ["Turn sound off"])
  expect Speaker.tones == 0
}

type Step = toggle | toggle_in_other_tab | move | pause

test "while the sound is off, so is the speaker, and turning it on here wakes it" (
  steps: [Step; 6],
) {
  set_time_limit(120s)
  tab = open_game(:fox)
  tab.click("Turn sound on")
  var is_muted = false
  for step in steps {
    if step is :toggle | :toggle_in_other_tab { is_muted = not is_muted }
    match step {
      :toggle => tab.click(if is_muted { "Turn sound off" } else { "Turn sound on" })
      :toggle_in_other_tab => tab.store(:local, "muted", "{is_muted}")
      :move => follow_hint(tab)
      :pause => wait(3s)
    }

    if is_muted { expect not Speaker.is_on } else if step == :toggle { expect Speaker.is_on }
  }
}
