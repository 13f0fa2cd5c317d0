/* These animations have to fit into the times in turn.stet's time_to_show. */
span {
  position: absolute;
  inset: 0;
}

.shaking { animation: shake 0.15s 2 }
.half { animation: fly-apart 0.45s 0.3s ease-out forwards }
.rolling { animation: leave 0.6s 0.6s ease-in forwards }

.hatchling {
  display: flex;
  animation: emerge 0.4s 0.3s var(--spring) backwards, leave 0.45s 0.95s ease-in forwards;
}

.left {
  --away: translate(-26%, 4%) rotate(-28deg);
  clip-path: polygon(0 0, 52% 0, 44% 25%, 57% 42%, 43% 62%, 56% 80%, 49% 100%, 0 100%);
}

.right {
  --away: translate(26%, 4%) rotate(28deg);
  clip-path: polygon(100% 0, 53% 0, 45% 25%, 58% 42%, 44% 62%, 57% 80%, 50% 100%, 100% 100%);
}

.top {
  --peeking: hidden;
  --away: translate(22%, -45%) rotate(35deg);
  clip-path: polygon(0 0, 0 50%, 28% 44%, 39% 55%, 50% 43%, 61% 55%, 72% 44%, 100% 50%, 100% 0);
}

.bottom {
  --away: translate(0, 28%);
  clip-path: polygon(0 100%, 0 51%, 28% 45%, 39% 56%, 50% 44%, 61% 56%, 72% 45%, 100% 51%, 100% 100%);
}

.to-first {
  --coop: -28vw 0;

  @variant stacked { --coop: -20vw -30vh }
  @variant sideways { --coop: -12vw -45vh }
}

.to-second {
  --coop: 28vw 0;

  @variant stacked { --coop: 20vw -30vh }
  @variant sideways { --coop: 12vw -45vh }
}

@keyframes shake {
  25% { rotate: -7deg }
  75% { rotate: 7deg }
}

@keyframes fly-apart {
  65% { opacity: 1 }
  to { transform: var(--away); opacity: 0 }
}

@keyframes emerge {
  from { scale: 0.4 }
}

@keyframes leave {
  70% { opacity: 1 }
  to { translate: var(--coop); scale: 0.4; opacity: 0 }
}
