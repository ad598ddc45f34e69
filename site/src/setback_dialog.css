.lanes { display: grid; grid-template: repeat(3, auto) / 1fr 1fr; grid-auto-flow: column; gap: .375rem .75rem; width: 100% }
.machines { width: 100% }
.cost { margin: 0; padding: .625rem .875rem; border-radius: var(--radius); list-style: none; font-size: .875rem; background: var(--muted) }
.cost li { margin: 0 }
