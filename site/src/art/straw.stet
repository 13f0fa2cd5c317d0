// The nest's straw, which stretches to fill whatever it's drawn in.
import math { tau }
import random

data Strand { points: Text, hue: Int, lightness: Int }

const strands: List<Strand> = weave()

// A point on a squared-off circle, which leaves room for eggs in the corners.
fn rim_point(angle: F64, radius: F64) -> Text {
  (x, y) = (angle.cos(), angle.sin())
  reach = radius / (x.abs().pow(3.0) + y.abs().pow(3.0)).pow(1.0 / 3.0)
  "{(x * reach).to_fixed(1)},{(y * reach).to_fixed(1)}"
}

fn ring(radius: F64) -> Text {
  List.filled_by(72, step => rim_point(tau * F64(step) / 72.0, radius)).join(" ")
}

fn weave() -> List<Strand> {
  var rng = random.new(3)
  List.filled_by(260, index => {
    (start, radius, drift) = (F64(index) * 2.4, 85.0 + 12.0 * rng.float(), 2.4 * rng.float() - 1.2)
    points =
      List.filled_by(7, step => rim_point(start + F64(step) * 0.06, radius + drift * F64(step - 3)))
    Strand { points: points.join(" "), hue: rng.between(33, 45), lightness: rng.between(42, 74) }
  })
}

pub view Straw() {
  <svg viewBox="-100 -100 200 200" preserveAspectRatio="none" aria-hidden="true">
    <radialGradient id="hollow" r="0.6">
      <stop offset="0.45" stop-color="#a9713a"/>
      <stop offset="1" stop-color="#6b421f"/>
    </radialGradient>
    <polygon points={ring(98.0)} transform="translate(0 6)" class="shadow"/>
    <polygon points={ring(96.0)} fill="#b57f35"/>
    <polygon points={ring(85.0)} fill="url(#hollow)"/>
    for index, strand in strands key index {
      <polyline points={strand.points} stroke="hsl({strand.hue} 72% {strand.lightness}%)"/>
    }
  </svg>
}
