svg { display: block; width: 100%; height: 100% }

.wall { fill: oklch(0.47 0.07 var(--hue)) }
.furniture { fill: oklch(0.55 0.075 var(--hue)) }
.shirt { fill: oklch(0.76 0.14 var(--hue)) }
.figure { stroke: oklch(0.62 0.12 var(--hue)) }

/* The stage sets --talking, so that mouths move only while the track plays. */
.mouth {
  transform-box: fill-box;
  transform-origin: center;
  animation: talk 170ms ease-in-out infinite alternate var(--talking, paused);
}

@keyframes talk { to { scale: 1.1 0.3 } }

@media (prefers-reduced-motion: reduce) { .mouth { animation: none } }
