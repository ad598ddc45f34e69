.form-dialog { width: min(34rem, 100vw - 1.5rem); max-width: none }
.form-dialog > :global(:is(form, .stack)) { margin-bottom: 0 }
h2 { margin: 0 2rem 0 0; overflow-wrap: anywhere }
.about { margin: .25rem 0 1rem; font-size: .875rem; color: var(--muted-foreground) }
.close { position: absolute; top: .75rem; right: .75rem; margin: 0 }
.reading { margin: .375rem 0 0; font-size: .8125rem }
.reading:not(.danger) { color: var(--muted-foreground) }
