.goal-line { position: absolute; inset-inline: 0; border-top: 2px dotted var(--waiting); }

svg { position: absolute; inset: 0; width: 100%; height: 100%; overflow: visible; }
polyline { fill: none; stroke: var(--tone); stroke-width: 2.5; stroke-linejoin: round; vector-effect: non-scaling-stroke; }
polyline.habit { stroke-width: 1.5; stroke-dasharray: 5 4; }
polyline.faint { opacity: 0.3; }
polyline.worn_out { stroke-width: 1.5; }
polyline.gave_up { stroke-width: 1.5; stroke-dasharray: 8 4; }

.column { position: relative; flex: 1; }
.column.marked { background: color-mix(in oklab, var(--primary) 10%, transparent); }
.column:hover { background: color-mix(in oklab, var(--foreground) 7%, transparent); }
.column:focus-visible { outline: 2px solid var(--primary); }
.column span { top: calc(100% + 0.3rem); left: 50%; translate: -50% 0; }
i { position: absolute; left: 50%; width: 7px; height: 7px; border-radius: 50%; background: var(--tone); translate: -50% 50%; }
i.habit { width: 4px; height: 4px; }
.unfinished i { width: 10px; height: 10px; border: 1.5px solid var(--tone); background: var(--card); }
.unfinished i.habit { width: 7px; height: 7px; }

/* The parts of departures are the reasons for leaving. Each has its own shape, which still shows behind the total's dot. */
.key { margin-left: auto; color: var(--foreground); }
i.worn_out, .key .worn_out::before { width: 12px; height: 11px; border-radius: 0; clip-path: polygon(50% 0, 100% 100%, 0 100%); }
i.gave_up, .key .gave_up::before { width: 9px; height: 9px; border-radius: 0; }

@media (max-width: 30rem) {
  :global(.plot) .column span { font-size: 0.62rem; }
}
