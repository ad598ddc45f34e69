.map { --names: 9.25rem; --margin: 1.75rem; padding: 0; overflow: hidden }
.lanes { padding: 0 1.25rem .375rem 0; overflow: clip }

.ruler { position: relative; height: 1.75rem; margin-inline: calc(var(--names) + var(--margin)) var(--margin) }
.ruler span {
  position: absolute; top: .5rem; translate: -50%;
  font-size: .75rem; font-variant-numeric: tabular-nums; color: var(--muted-foreground);
}
.ruler span::after {
  content: ""; position: absolute; left: 50%; top: 100%; height: 30rem;
  border-left: 1px solid var(--border); opacity: .6;
}

.lane { display: flex; gap: var(--margin); height: 3.25rem; padding-right: var(--margin) }
.name {
  flex: none; width: var(--names);
  display: grid; align-content: end; padding: 0 0 .375rem 1rem;
  font-size: .8125rem; line-height: 1.25;
}
.name button {
  display: block; min-width: 0; overflow: hidden; text-overflow: ellipsis; white-space: nowrap; text-align: start;
  font-size: .75rem; color: var(--muted-foreground); text-decoration: underline dotted; text-underline-offset: 2px;
}
.name button:hover { color: var(--foreground) }

.centerline {
  position: relative; height: .5rem; margin: .25rem var(--margin) 0 calc(var(--names) + var(--margin));
  background: repeating-linear-gradient(90deg, var(--machine) 0 1.5rem, transparent 0 2.5rem) center / 100% 3px no-repeat;
}

.band {
  position: absolute; bottom: .5rem; height: 1.25rem; container-type: inline-size;
  display: grid; place-items: center end; border-radius: 3px; outline: 1px solid var(--card); outline-offset: -.5px;
}
.band:hover { filter: brightness(.94) }
.band:focus-visible { z-index: 1; outline: 2px solid var(--foreground); outline-offset: 2px }
.revision {
  margin-right: 3px; padding-inline: .25rem; border-radius: 3px; white-space: nowrap;
  font-size: .6875rem; font-weight: 600; line-height: 1.3; background: var(--card);
}
@container (width < 3.75rem) { .revision { display: none } }

.planned { border: 2px solid var(--task); border-radius: 4px; pointer-events: none }
.lane .planned { position: absolute; bottom: .4375rem; height: 1.375rem; min-width: 4px }
.planned .task-number { position: absolute; z-index: 2; left: min(50%, .625rem); top: 50%; translate: -50% -50%; scale: .85 }

.rig { pointer-events: none }
.runway { position: absolute; bottom: 2.25rem; border-top: 2px dotted var(--urgency) }
.stall { position: absolute; z-index: 1; bottom: .375rem; height: 2.5rem; margin-left: -1px; border-left: 2px solid var(--urgency) }
.stall span {
  position: absolute; left: 0; padding: 0 .375rem; border-radius: 0 4px 4px 0; white-space: nowrap;
  font-size: .6875rem; font-weight: 700; line-height: 1rem; color: var(--card); background: var(--urgency);
}
.stall.for-ground { z-index: 3; border-left-style: dashed }
.stall.for-ground span { color: var(--urgency); background: var(--card); box-shadow: inset 0 0 0 1px var(--urgency) }
.stall.flipped span { left: auto; right: 2px; border-radius: 4px 0 0 4px }

/* The machine's nose is at its station. */
.machine { position: absolute; z-index: 2; bottom: 1.6875rem; width: 2.875rem; translate: -100% }
[data-heading=down] .machine { translate: 0; scale: -1 1 }

@media (prefers-reduced-motion: no-preference) {
  .previewing :is(.machine, .runway) { transition: left 140ms linear, width 140ms linear }
}

footer {
  display: flex; flex-wrap: wrap; align-items: center; gap: .5rem 1.5rem;
  padding: .625rem 1rem; border-top: 1px solid var(--border); font-size: .8125rem;
}
.zoom { display: grid; grid-template-columns: auto 9rem; align-items: center; gap: .5rem; margin-left: auto }
.legend { display: flex; flex-wrap: wrap; gap: .25rem 1rem; margin: 0; padding: 0; list-style: none }
.legend li { display: flex; align-items: center; gap: .375rem; margin: 0 }
.legend span { width: 1.625rem; height: .875rem; border-radius: 3px }
.legend .pennant { width: 1rem; border: 1px solid var(--muted-foreground); border-radius: 0 4px 4px 0; background: var(--muted-foreground) }
.legend .pennant.for-ground { border-left: 2px dashed var(--muted-foreground); background: none }

/* On a phone each name goes above its lane, so that the whole road fits. */
@media screen and (width < 44rem) {
  .map { --names: 0rem; --margin: 1.375rem }
  .ruler span:nth-child(even) { visibility: hidden }
  .lane { flex-direction: column; gap: 0; height: 4.25rem; padding-inline: var(--margin) }
  .name { position: relative; display: flex; gap: .5rem; align-items: baseline; width: auto; padding: .125rem 0 0; white-space: nowrap }
  .lanes { padding-inline: .5rem }
  .machine { width: 2rem }
  .centerline { margin-block: 0 .25rem }
}

@media print {
  .zoom { display: none }
}
