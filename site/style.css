@import "stet/look";
@import "./layouts.css";

@palette { color: #c8431f; gray: warm }

:root {
  --ink: #4a2f1b;
  --soft-ink: #6f5138;
  --paper: #fffaf0;
  --yolk: #ffcf3f;
  --barn: #c8431f;
  --leaf: #2c7a3a;
  --grass: #9fd06c;

  /* A tile has an edge of oat until it's chosen, and is then filled with butter. */
  --oat: #ecdcc3;
  --butter: #ffe9a3;

  /* Shadows on the grass are all one green, from the faintest to the deepest. */
  --shade: 60 100 30;
  --shade-1: rgb(var(--shade) / 13.3%);
  --shade-2: rgb(var(--shade) / 20%);
  --shade-3: rgb(var(--shade) / 26.7%);
  --shade-4: rgb(var(--shade) / 33.3%);
  --shade-5: rgb(var(--shade) / 40%);

  --spring: cubic-bezier(0.3, 1.5, 0.5, 1);
  --font-sans: ui-rounded, "Arial Rounded MT Bold", Nunito, "Trebuchet MS", "Liberation Sans", sans-serif;
  --font-heading: var(--font-sans);
}

body {
  background: var(--grass);
}

.farm {
  position: relative;
  isolation: isolate;
  min-height: 100dvh;
  overflow: clip;
  color: var(--ink);
  background: none;
}

svg {
  stroke-linecap: round;
  stroke-linejoin: round;
}

button {
  touch-action: manipulation;
  user-select: none;
  -webkit-tap-highlight-color: transparent;
}

.chunky {
  min-height: 3rem;
  padding: 0 clamp(0.7rem, 2.5vw, 1.3rem);
  border: 3px solid var(--ink);
  border-radius: 1rem;
  background: var(--paper);
  box-shadow: 0 4px 0 var(--ink);
  color: var(--ink);
  font-size: 1.15rem;
  font-weight: 800;
  transition: translate 0.08s, box-shadow 0.08s, background-color 0.2s;

  &.go { background: var(--leaf); color: white }
  &.bold { background: var(--barn); color: white }
  &:hover { filter: brightness(1.06) }
  &:active { translate: 0 3px; box-shadow: 0 1px 0 var(--ink) }

  &[aria-disabled="true"] {
    border-color: #7c9a55;
    background: #cfe6ac;
    box-shadow: 0 4px 0 #7c9a55;
    color: #62803d;
    opacity: 1;
  }
}

.farm :focus-visible {
  outline: 3px solid #1459c7;
  outline-offset: 2px;
}

.farm [tabindex="-1"] {
  outline: none;
}

@media (prefers-reduced-motion: reduce) {
  * {
    animation-duration: 1ms !important;
    animation-delay: 0s !important;
    animation-iteration-count: 1 !important;
    transition: none !important;
  }
}
