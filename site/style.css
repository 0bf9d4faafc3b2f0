@import "stet/look";

@palette { color: #0f766e; gray: warm }

:root {
  --font-heading: "Iowan Old Style", "Palatino Linotype", Palatino, Georgia, "Liberation Serif", serif;
  --font-size: 14px;
  --radius: 8px;
}

/* Each color means one thing everywhere. They're set again on `.dark`, so that they follow it. */
:root, .dark {
  --waiting: light-dark(#d98a06, #f5b544);
  --proposed: light-dark(#292524, #f5f1e8);
  --won: light-dark(#0f8a6a, #3ddc9f);
  --unpaid: light-dark(#d43f4b, #ff7580);
  --early: light-dark(#7c4ddb, #b79aff);
  --known: light-dark(#8d867e, #98a3ab);
  --newcomer: light-dark(#1486d1, #5cc2ff);
}

body { background: light-dark(#f6f3ed, #141312); }

.console { display: grid; grid-template: auto 1fr / 20rem minmax(0, 1fr); min-height: 100dvh; }
.console > header { grid-column: 1 / -1; }
.console > main { display: grid; grid-template-columns: minmax(0, 1fr); align-content: start; gap: 0.6rem; padding: 1rem 1.25rem; }

h2, h3 { margin: 0; }

.panel { border: 1px solid var(--border); border-radius: 12px; background: var(--card); }

.eyebrow {
  color: var(--muted-foreground);
  font: 600 0.72rem var(--font-sans);
  letter-spacing: 0.06em;
  text-transform: uppercase;
}

.tab-panel { display: grid; grid-template-columns: minmax(0, 1fr); gap: 0.75rem; margin: 0; padding: 0; }
.tab-intro { display: flex; flex-wrap: wrap; align-items: center; justify-content: space-between; gap: 0.4rem 1.5rem; }
.tab-intro > p { flex: 1 1 22rem; margin: 0; color: var(--muted-foreground); }
.charts { display: grid; grid-template-columns: 1fr 1fr; gap: 0.75rem; }

/* The frame that every chart shares. */
.chart { margin: 0; padding: 0.75rem 1rem; }
.chart figcaption { display: flex; flex-wrap: wrap; align-items: baseline; gap: 0 0.5rem; min-height: 1.5rem; margin: 0; }
.chart h3 { color: var(--foreground); font-size: 0.95rem; }
.plot { position: relative; display: flex; height: clamp(8rem, 50dvh - 18.5rem, 14rem); margin: 0.9rem 0.5rem 1.4rem 2.6rem; }
.plot span { position: absolute; color: var(--muted-foreground); font-size: 0.72rem; white-space: nowrap; }
.tick { position: absolute; inset-inline: 0; border-top: 1px solid var(--border); }
.tick span { right: calc(100% + 0.4rem); translate: 0 -50%; }
.finding { margin: 1.7rem 0 0; font-size: 0.9rem; }

@media (max-width: 72rem) {
  .charts { grid-template-columns: minmax(0, 1fr); }
}

@media (max-width: 60rem) {
  .console { grid-template: none / minmax(0, 1fr); }
  .console > main { padding: 0.75rem 0.75rem 5rem; }
}

/* All five tabs stay in view on a phone. */
@media (max-width: 40rem) {
  [role="tablist"] { flex-wrap: wrap; justify-content: space-between; gap: 0 0.4rem; }
  [role="tab"] { font-size: 0.85rem; }
}

/* These classes are named for an invitation's status, a person's standing or why they left, and set its color. */
.waiting { --tone: var(--waiting); }
.proposed { --tone: var(--proposed); }
.won { --tone: var(--won); }
.unpaid, .worn_out { --tone: var(--unpaid); }
.declined, .lapsed, .unneeded, .known { --tone: var(--known); }
.yours { --tone: var(--chart-1); }
.habit { --tone: var(--known); }
.early { --tone: var(--early); }
.newcomer, .gave_up { --tone: var(--newcomer); }

/* The key to a picture. Each item has a dot or a line in its tone. */
.key { display: flex; flex-wrap: wrap; gap: 0.15rem 0.9rem; margin: 0; padding: 0; font-size: 0.8rem; list-style: none; }
.key li { display: flex; align-items: center; gap: 0.35rem; margin: 0; }
.key li::before { width: 9px; height: 9px; border: 1.5px solid var(--tone); border-radius: 50%; background: var(--tone); content: ""; }
.key .hollow::before { background: none; }
.key .line::before { width: 16px; height: 0; border-width: 2px 0 0; border-radius: 0; background: none; }
.key .dashed::before { border-style: dashed; }
.key .dotted::before { border-style: dotted; }
.key .shaded::before { width: 12px; height: 12px; border: 0; border-radius: 2px; background: color-mix(in oklab, var(--primary) 20%, transparent); }

/* One invitation. It's filled in if it brought a proposal, and square if its seat was reserved. */
.invitation-chip { flex: none; width: 11px; height: 11px; border: 2px solid var(--tone); border-radius: 50%; }
.invitation-chip:is(.proposed, .won, .unpaid) { background: var(--tone); }
.invitation-chip:is(.declined, .lapsed, .unneeded) { border-width: 1px; opacity: 0.7; }
.invitation-chip.reserved { border-radius: 2px; }
