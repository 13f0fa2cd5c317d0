// The players' portraits.
import ../cast { Rival }
import ../game { Seat }

pub view Face(rival: Rival, seat: Seat) {
  <svg viewBox="0 0 100 100" width="100%" stroke="#4a2f1b" stroke-width="3" aria-hidden="true">
    match (seat, rival) {
      (:first, _) => <Bunny/>
      (:second, :duck) => <Duck/>
      (:second, :fox) => <Fox/>
      (:second, :person) => <Bear/>
    }
    <path d="M36 58v2M64 58v2" stroke-width="7"/>
  </svg>
}

view Bunny() {
  <path d="M30 44C12 -10 50 -10 46 42M70 44C88 -10 50 -10 54 42" fill="#f4efe9"/>
  <path d="M35 15L38 33M65 15L62 33" stroke="#ffb6b9" stroke-width="7"/>
  <ellipse cx="50" cy="66" rx="35" ry="30" fill="#f4efe9"/>
  <path d="M27 71h1M72 71h1" stroke="#ffcfcf" stroke-width="10"/>
  <path d="M41 77Q47 83 50 73Q53 83 59 77" fill="none"/>
  <path d="M46 68H54L50 73Z" fill="#e9737c" stroke="#e9737c"/>
}

view Duck() {
  <path
    d="M42 24Q32 10 44 13L50 19Q56 4 63 11L59 24C100 34 100 96 50 96C0 96 0 34 42 24Z"
    fill="white"
  />
  <path d="M24 68h1M75 68h1" stroke="#ffcfcf" stroke-width="9"/>
  <path d="M31 75Q40 72 44 66H56Q60 72 69 75C68 91 32 91 31 75Z" fill="#f9a825"/>
  <path d="M39 78Q50 83 61 78" fill="none" stroke-width="2"/>
  <path d="M75 34L68 17L58 33ZM75 34L93 35L83 50Z" fill="#5aaee0"/>
  <circle cx="75" cy="34" r="4" fill="#5aaee0"/>
}

view Fox() {
  <path d="M14 50L13 8L42 30H58L87 8L86 50L97 66Q76 90 50 96Q24 90 3 66Z" fill="#ee7f2d"/>
  <path d="M21 38V23L31 31ZM79 38V23L69 31Z" fill="#4a2f1b"/>
  <path d="M3 66Q36 58 50 82Q64 58 97 66Q76 90 50 96Q24 90 3 66Z" fill="#fffaf0"/>
  <path d="M29 48L41 51M59 49Q65 43 72 46" fill="none"/>
  <ellipse cx="50" cy="82" rx="5" ry="3.5" fill="#4a2f1b"/>
}

view Bear() {
  for x in [22, 78] { <circle cx={x} cy="31" r="14" fill="#b9804d"/> }
  <ellipse cx="50" cy="61" rx="39" ry="35" fill="#b9804d"/>
  <ellipse cx="50" cy="77" rx="17" ry="13" fill="#f3dcb6" stroke="none"/>
  <path d="M42 81Q48 86 50 75Q52 86 58 81" fill="none"/>
  <ellipse cx="50" cy="72" rx="5" ry="3" fill="#4a2f1b"/>
}
