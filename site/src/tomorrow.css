header { display: flex; align-items: center; justify-content: space-between }
h2 { margin: 0; font-size: 1.0625rem }
.buttons { display: flex; margin-right: -.375rem }
p { margin: 0; font-size: .8125rem; overflow-wrap: anywhere }
.load, .details, .due:not(.danger) { color: var(--muted-foreground) }
.due.danger { font-weight: 600 }
.caution { color: var(--flag) }

.meter { height: 5px; margin-top: .375rem; border-radius: 3px; background: var(--muted) }
.meter span { display: block; height: 100%; border-radius: inherit; background: var(--task); transition: width .3s }

ol { margin: .25rem 0 .5rem; padding: 0; list-style: none; outline: 0 }
li { display: grid; grid-template-columns: auto minmax(0, 1fr) auto; gap: .625rem; align-items: start; margin: 0; padding-block: .625rem; break-inside: avoid }
li + li { border-top: 1px solid var(--border) }
li .task-number { margin-top: .125rem }
.order { font-weight: 650; font-variant-numeric: tabular-nums }
.done { padding-inline: .5rem; font-size: .8125rem }
.order:hover { text-decoration: underline }

.outcome { padding: .625rem .75rem; border-radius: var(--radius); font-size: .8125rem; background: var(--muted) }
.outcome.short { background: light-dark(#fff3d6, #342a12) }
details, summary { margin: 0; padding: 0; border: 0 }
summary { padding-top: .25rem }

.waiting h3 { margin: 1rem 0 0; font-size: .9375rem; break-after: avoid }
.waiting ul { margin: 0; padding: 0; list-style: none; outline: 0 }
.waiting li { display: block }

@media print {
  .buttons, .done, details { display: none }
}
