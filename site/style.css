@import "stet/look";

@palette { color: #c8431f; gray: warm }

:root {
  --ink: #4a2f1b;
  --soft-ink: #6f5138;
  --paper: #fffaf0;
  --yolk: #ffcf3f;
  --barn: #c8431f;
  --leaf: #2c7a3a;
  --grass: #9fd06c;
  --spring: cubic-bezier(0.3, 1.5, 0.5, 1);
  --font-sans: ui-rounded, "Arial Rounded MT Bold", Nunito, "Trebuchet MS", "Liberation Sans", sans-serif;
  --font-heading: var(--font-sans);
}

body {
  background: var(--grass);
}

.farm {
  position: relative;
  isolation: isolate;
  min-height: 100dvh;
  overflow: clip;
  color: var(--ink);
  background: none;
}

svg {
  stroke-linecap: round;
  stroke-linejoin: round;
}

button {
  touch-action: manipulation;
  user-select: none;
  -webkit-tap-highlight-color: transparent;
}

.farm :focus-visible {
  outline: 3px solid #1459c7;
  outline-offset: 2px;
}

@media (prefers-reduced-motion: reduce) {
  * {
    animation-duration: 1ms !important;
    animation-delay: 0s !important;
    animation-iteration-count: 1 !important;
    transition: none !important;
  }
}
