.page { max-width: 100rem; margin-inline: auto; padding: 0 1.25rem 3rem }
header { display: flex; flex-wrap: wrap; align-items: center; gap: .5rem .75rem; padding-block: .875rem }
hgroup { flex: 1 1 12rem; min-width: 0; display: block }
h1 { margin: 0; font-size: 1.125rem; line-height: 1.2; overflow-wrap: anywhere }
hgroup p { margin: 0; font-size: .8125rem; color: var(--muted-foreground) }
.tools { display: flex; gap: .375rem }
.events button:not(.primary) { background: var(--card); box-shadow: inset 0 0 0 1px var(--border) }
.events button:not(.primary):hover { background: var(--muted) }
main { display: grid; grid-template-columns: minmax(0, 1fr); gap: .875rem }

@media (width < 44rem) {
  .page { padding-inline: .75rem }
}
