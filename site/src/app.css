.page { max-width: 100rem; margin-inline: auto; padding: 0 1.25rem 3rem }
header { display: flex; flex-wrap: wrap; align-items: center; gap: .5rem .75rem; padding-block: .875rem }
hgroup { flex: 1 1 12rem; min-width: 0; display: block }
h1 { margin: 0; font-size: 1.125rem; line-height: 1.2; overflow-wrap: anywhere }
hgroup p { margin: 0; font-size: .8125rem; color: var(--muted-foreground) }
.tools { display: flex; gap: .375rem }
.events button:not(.primary) { background: var(--card); box-shadow: inset 0 0 0 1px var(--border) }
.events button:not(.primary):hover { background: var(--muted) }

.alert { margin: 0 0 .875rem }
main { display: grid; grid-template-columns: minmax(0, 1fr) 22rem; gap: .875rem; align-items: start }
.work, .outlook { display: grid; grid-template-columns: minmax(0, 1fr); gap: .875rem }
.lists { position: relative }
.lists :global([role=tabpanel]) { margin: 0; padding: .75rem 0 0 }

/* In one column, the first stall leads and the board comes last. */
@media (width < 78rem) {
  main { grid-template-columns: minmax(0, 1fr) }
  .work, .outlook { display: contents }
  .outlook > :global(.headline) { order: -1 }
  .lists { order: 1 }
}

@media (width < 44rem) {
  .page { padding-inline: .75rem }
  hgroup { flex-basis: 6rem }
  h1 { font-size: 1rem }
  hgroup p { font-size: .75rem }
  .tools { gap: 0 }
  .events { flex-basis: 100%; gap: .375rem }
  .events button { flex: 1 1 auto; padding-inline: .5rem; font-size: .875rem }
  .events :global(svg) { display: none }
}

/* The printout is the crew's sheet, so it has the map and the list, and leaves out the board. */
@media print {
  .tools, .lists { display: none }
}
