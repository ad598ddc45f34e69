.look-ahead {
  display: flex; flex-wrap: wrap; align-items: center; gap: .5rem .75rem; padding: .5rem 1rem;
  border-bottom: 1px solid var(--border); font-size: .8125rem; transition: background .2s;
}
.previewing { background: light-dark(#f0eaff, #2a2340) }
.look-ahead > button:first-child { width: 7.25rem }
input[type=range] { flex: 1; width: auto; min-width: 5rem; max-width: 11rem }
output { width: 4.75rem; font-weight: 650; font-variant-numeric: tabular-nums }
label { font-size: inherit; font-weight: 400 }
.end { margin-left: auto }
.hint { color: var(--muted-foreground) }

@media (width < 54rem) {
  .hint { display: none }
}

@media print {
  .look-ahead:not(.previewing) { display: none }
}
