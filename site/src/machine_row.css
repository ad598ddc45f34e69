.machine-row { display: grid; grid-template-columns: minmax(0, 1fr) 6.5rem 8.5rem; gap: .25rem .75rem; align-items: center; padding-block: .5rem }
.machine-row + .machine-row { border-top: 1px solid var(--border) }
strong, small { display: block; overflow-wrap: anywhere }
small { font-size: .8125rem; line-height: 1.25 }
small:not(.danger) { color: var(--muted-foreground) }
.obstacle { grid-column: 1 / -1; text-align: end }
input { width: 100% }

@media (width < 44rem) {
  .machine-row { grid-template-columns: minmax(0, 1fr) 6.5rem }
  .result { grid-column: 1 / -1; text-align: end }
}
