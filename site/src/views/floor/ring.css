svg { display: block; width: 100%; height: 100%; }
/* Chromium outlines an SVG element even when it was the mouse that gave it the focus. */
svg:focus:not(:focus-visible), .seat:focus:not(:focus-visible) { outline: none; }
text { fill: var(--muted-foreground); text-anchor: middle; pointer-events: none; }
.skill { font-size: 11px; font-weight: 600; letter-spacing: 0.1em; text-transform: uppercase; }
.count, .caption { stroke: var(--stage); stroke-width: 5; stroke-linejoin: round; paint-order: stroke; }
.count { fill: var(--waiting); font-size: 40px; font-weight: 700; }
.caption { font-size: 12px; }
.sector { fill: none; stroke: #ffffff0d; stroke-width: 20; stroke-linecap: round; }

.thread { fill: none; stroke: var(--tone); stroke-width: 1.1; opacity: 0.7; transition: opacity 0.2s; }
.thread.waiting { stroke-width: 1.4; stroke-dasharray: 3 4; opacity: 0.9; }
.thread.won { stroke-width: 2.2; opacity: 1; }
.thread.unpaid { opacity: 0.45; }
.thread.dimmed { opacity: 0.08; }

.job { cursor: pointer; }
.job text { fill: var(--foreground); font-size: 10px; font-weight: 600; }
.job path { fill: none; stroke: var(--stage); stroke-width: 2; stroke-linecap: round; stroke-linejoin: round; }
.open { fill: var(--stage); stroke: #ffffff30; stroke-width: 2.5; }
.rim { fill: none; stroke: var(--foreground); stroke-width: 2.5; }
.filled { fill: var(--won); }
.lost { fill: var(--unpaid); }
.spotlit { filter: drop-shadow(0 0 6px white); }

.reach { fill: transparent; }
.halo { fill: var(--waiting); opacity: 0.3; }
.dot { fill: var(--tone); stroke: var(--tone); stroke-width: 1.5; }
.full .dot { fill: var(--stage); }
.seat line { stroke: var(--tone); stroke-width: 4; stroke-linecap: round; opacity: 0.85; }
.seat path { stroke: var(--known); stroke-width: 1.2; opacity: 0.6; }

@media (prefers-reduced-motion: no-preference) {
  .job circle { animation: appear 0.3s ease-out; }
  .halo { transition: r 0.3s; }
}

@keyframes appear { from { r: 0; } }

@media (max-width: 40rem) {
  .skill { font-size: 17px; }
  .caption { font-size: 16px; }
}
