.filters { display: flex; flex-wrap: wrap; gap: .5rem; margin-bottom: .75rem; font-size: .875rem }
.board { display: grid; grid-template-columns: repeat(4, minmax(12.75rem, 1fr)); gap: .5rem; overflow-x: auto }

.column {
  position: relative; display: flex; flex-direction: column; padding: .375rem; border-radius: .75rem;
  background: light-dark(#ebe5d9, #1e1c19);
}
h3 { display: flex; align-items: center; gap: .5rem; margin: .25rem .25rem .625rem; font-size: .9375rem }
h3 .ground { width: 1.375rem; height: .875rem; border-radius: 3px; outline: 1px solid var(--status) }
h3 small { margin-left: auto; font-size: .8125rem; font-weight: 500; color: var(--muted-foreground) }
.cards { flex: 1; min-height: 5rem }
.cards > :global(li) { gap: 0; padding: .5rem .5rem .5rem 0 }
.nothing { position: absolute; inset: 4rem 0 auto; text-align: center; color: var(--muted-foreground); pointer-events: none }

.face { cursor: pointer; position: relative; flex: 1; min-width: 0; display: grid; gap: .1875rem }
.title { justify-self: start; font-weight: 650; font-variant-numeric: tabular-nums }
.title:hover { text-decoration: underline }
.face p { margin: 0; font-size: .75rem }
.details { color: var(--muted-foreground) }
.note { display: flex; align-items: center; gap: .25rem; font-weight: 600; overflow-wrap: anywhere }
.flag { color: var(--flag) }
.accepted { color: var(--muted-foreground) }
.stops { color: var(--urgency) }
.forward { position: absolute; top: -.25rem; right: -.25rem }

/* Where the card lies along the whole road. */
.whereabouts { position: relative; height: 4px; margin-block: .125rem; border-radius: 2px; background: var(--muted) }
.whereabouts span { position: absolute; height: 100%; min-width: 3px; border-radius: 2px; background: var(--status) }

/* Where there's room, the filters share the line with the tabs. */
@media (width >= 56rem) {
  .filters { position: absolute; top: -.125rem; right: 0 }
}

@media (width < 44rem) {
  .board { grid-template-columns: repeat(4, 16rem) }
}
