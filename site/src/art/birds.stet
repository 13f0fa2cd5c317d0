// The hen and her chicks.
import ../numbers { Number }

table plumage(prime: Number) -> Literal {
  2    => "#ffe15c"
  3    => "#ffc46b"
  5    => "#fff4c2"
  7    => "#ffc2c7"
  else => "#c5e4ff"
}

// A chick wears the number of the egg that it hatched from.
pub view Chick(prime: Number) {
  <svg viewBox="0 0 100 100" aria-hidden="true">
    <path d="M40 85V96H33M60 85V96H67" fill="none" stroke="#c9600f" stroke-width="5"/>
    <g fill={plumage(prime)} stroke="#4a2f1b" stroke-width="3.5">
      <path d="M18 52Q6 46 3 52Q4 68 20 70M82 52Q94 46 97 52Q96 68 80 70"/>
      <path d="M43 14Q36 4 44 4L50 11Q54 0 60 4L57 14C76 17 85 40 85 57C85 78 70 88 50 88C30 88 15 78 15 57C15 40 24 17 43 14Z"/>
    </g>
    <path d="M38 33v2M62 33v2" stroke="#2b1a0e" stroke-width="7"/>
    <path d="M29 44h1M70 44h1" stroke="#ff8f78" stroke-width="9" opacity="0.6"/>
    <path d="M44 39H56L50 47Z" fill="#f58220" stroke="#c9600f" stroke-width="2"/>
    <text x="50" y="81">"{prime}"</text>
  </svg>
}

pub view Hen() {
  <svg viewBox="0 0 130 120" aria-hidden="true">
    <g stroke="#4a2f1b" stroke-width="3">
      <path d="M56 102V115H65M74 102V115H83" fill="none" stroke="#c9600f" stroke-width="4"/>
      <path d="M78 24C68 10 82 6 86 14C86 0 100 2 98 14C108 6 114 20 102 26Z" fill="#e04b2f"/>
      <path d="M106 44C120 52 114 66 105 58Z" fill="#e04b2f"/>
      <path d="M108 32L124 40L108 46Z" fill="#f7a823"/>
      <path d="M20 66C2 60 2 46 14 48C2 32 16 24 24 36C24 18 42 22 40 56Z" fill="#c9803d"/>
      <path
        d="M20 54C40 44 62 66 70 40C74 14 110 14 110 40C110 50 108 54 110 66C112 92 90 105 64 105C36 105 16 86 20 54Z"
        fill="#fffaf0"
      />
      <path d="M82 70C82 96 44 96 38 68Q52 74 62 66" fill="#f3dcb6"/>
      <path d="M97 34v2" stroke-width="6"/>
    </g>
    <circle cx="91" cy="46" r="5" fill="#ff8f78" opacity="0.5"/>
  </svg>
}
