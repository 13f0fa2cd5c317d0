// A numbered egg.
import ../numbers { Number, is_prime }

const outline = "M50 5C74 5 93 44 93 74C93 100 74 115 50 115C26 115 7 100 7 74C7 44 26 5 50 5Z"

pub view Shell(number: Number) {
  <svg
    class="tint-{number % 7 % 4}"
    class.prime={is_prime(number)}
    viewBox="0 0 100 122"
    aria-hidden="true"
  >
    <path class="eggshell" d={outline}/>
    <path
      d="M88 56C98 96 74 113 50 113C34 113 20 106 13 93C44 112 88 100 88 56Z"
      fill="#7a4a12"
      opacity="0.13"
    />
    <path d="M18 56Q21 41 27 31" fill="none" stroke="white" stroke-width="5" opacity="0.75"/>
    if is_prime(number) { <Peephole/> } else { <Speckles/> }
    <text x="50" y="91" class.long={number >= 100}>"{number}"</text>
  </svg>
}

// A chick looks out of each prime, so color isn't the only way to tell one.
view Peephole() {
  <path
    d="M32 35L38 26L45 29L51 23L57 29L64 26L69 36L63 45L56 43L50 48L44 43L37 45Z"
    fill="#4a2f1b"
  />
  <g class="eyes">
    for x in [43, 57] {
      <circle cx={x} cy="35" r="5" fill="white"/>
      <circle cx={x} cy="36" r="2.4" fill="#2b1a0e"/>
    }
  </g>
  <path d="M46 41H54L50 48Z" fill="#f58220"/>
}

view Speckles() {
  <path
    d="M56 22h0M66 34h0M53 36h0M74 47h0M43 25h0"
    stroke="#7a4a12"
    stroke-width="4"
    opacity="0.22"
  />
}
