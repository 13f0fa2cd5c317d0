// Cheeps, cracks and plops, made from sliding tones.
import storage
import ./game { Deed }
import ./nest { chicks_in }
import ./speaker { Speaker, Tone }

live mute_setting = storage.slot("muted", false, shows_notice: false)
pub live is_muted = @mute_setting.value
pub live has_failed_to_save = @mute_setting.has_failed

pub fn toggle_mute() {
  @mute_setting.set(not @is_muted)
  wake_audio()
}

// This follows the setting and not the button, since another tab can change it too.
task keep_quiet {
  run while @is_muted

  Speaker.turn_off()
}

fn tones_for(deed: Deed) -> List<Tone> {
  match deed {
    :captured(_, eggs) => chime() + List.filled_by(chicks_in(eggs).size, cheep)
    :cracked(_, _) =>
      [0.0, 0.14, 0.3, 0.34].map(delay => Tone { delay, length: 0.04, from: 2400.0, to: 300.0 })
    :laid(_) => [Tone { delay: 0.3, length: 0.18, from: 180.0, to: 620.0 }]
  }
}

fn chime() -> List<Tone> {
  [
    Tone { delay: 0.0, length: 0.2, from: 523.0, to: 523.0 },
    Tone { delay: 0.12, length: 0.35, from: 784.0, to: 784.0 },
  ]
}

fn cheep(index: Int) -> Tone {
  Tone { delay: 0.5 + 0.17 * F64(index), length: 0.13, from: 2100.0, to: 3300.0 }
}

pub fn wake_audio() {
  if not @is_muted { Speaker.turn_on() }
}

pub fn make_noise(deed: Deed) {
  if @is_muted { return }
  for tone in tones_for(deed) { Speaker.play(tone) }
}
