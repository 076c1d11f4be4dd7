svg { display: block; width: 100%; max-width: 60px; padding: 2px; border-radius: 4px; background: #050508 }

.face { fill: oklch(0.74 0.13 var(--hue)) }
.screen { fill: #f6f4ee }
