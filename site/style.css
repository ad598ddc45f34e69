@import "stet/look";

@palette { color: #d9480f; gray: warm; buttons: ink }

:root {
  --radius: .5rem;
  --font-size: 15px;
  --paper: light-dark(#f5f1e9, #141311);
  --machine: #ffc226;
  --flag: light-dark(#9a5b00, #ffc226);
  --task: light-dark(#6536c9, #b9a0ff);
}

@media screen {
  html, body { background: var(--paper) }
}
/* On the right, they would cover the buttons of tomorrow's list. */
.toasts { --toasts-inset: auto auto 1rem 1rem }
:root:has(:modal) { overflow: hidden }

.panel { padding: 1rem; border: 1px solid var(--border); border-radius: .75rem; background: var(--card) }
.panel tr { --row-background: var(--card) }
.panel th { background: var(--card) }
.pair { display: grid; grid-template-columns: repeat(2, minmax(0, 1fr)); gap: .75rem; align-items: start }
.task-number {
  display: grid; place-items: center; min-width: 1.25rem; height: 1.25rem; border-radius: 1rem;
  font-size: .75rem; font-weight: 700; color: var(--card); background: var(--task); print-color-adjust: exact;
}
.cost { margin: 0; padding: .625rem .875rem; border-radius: var(--radius); list-style: none; font-size: .875rem; background: var(--muted) }
.cost li { margin: 0 }
footer .apart { margin-right: auto }
.problem { min-height: 1lh; margin: 0; font-size: .8125rem; color: var(--flag) }

/* Fresh stakes have pink tape, and checked ones are "blue tops". */
[data-status=requested] { --status: light-dark(#8a6d3b, #c4a774); --tint: light-dark(#eee2c9, #3a3224) }
[data-status=staked] { --status: light-dark(#d6246e, #ff7fb0); --tint: light-dark(#ffd9e7, #4d2133) }
[data-status=checked] { --status: light-dark(#1667d0, #74b3ff); --tint: light-dark(#cfe4ff, #1b3557) }
[data-status=built] { --status: light-dark(#3f454e, #a3abb8); --tint: light-dark(#454b55, #6b7380) }

[data-urgency=urgent] { --urgency: light-dark(#d01f1f, #ff7b72) }
[data-urgency=soon] { --urgency: light-dark(#a35f00, #f2b544) }
[data-urgency=easy] { --urgency: light-dark(#1a7a43, #5fd08e) }

/* Each status has a pattern as well as a color. */
.ground { background: var(--tint); print-color-adjust: exact }
.ground[data-status=staked] {
  background: linear-gradient(90deg, transparent 4px, var(--status) 0 6px, transparent 0) 0 100% / 10px 55% repeat-x, var(--tint);
}
.ground[data-status=checked] {
  background:
    radial-gradient(circle at 5px 50%, var(--status) 2.4px, transparent 3px) 0 0 / 10px 70% repeat-x,
    linear-gradient(90deg, transparent 4px, var(--status) 0 6px, transparent 0) 0 100% / 10px 60% repeat-x,
    var(--tint);
}
.ground.flagged { background: repeating-linear-gradient(-45deg, var(--machine) 0 5px, #33373e 0 11px) }
