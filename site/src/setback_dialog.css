.lanes { display: grid; grid-template: repeat(3, auto) / 1fr 1fr; grid-auto-flow: column; gap: .375rem .75rem; width: 100% }
.machines { width: 100% }

/* With several machines the form is taller than the window, so its buttons and summary stay at the bottom. */
form { gap: .75rem }
/* 1.5rem is the dialog's padding. The footer reaches over it, or the form would scroll past underneath. */
footer { flex-wrap: wrap; position: sticky; bottom: -1.5rem; margin-block: 0 -1.5rem; padding-block: .5rem 1rem; background: var(--card) }
footer > .summary { display: flex; flex: 0 0 100%; flex-wrap: wrap; column-gap: .375rem; padding-block: .375rem }
.asked { font-weight: 600 }
/* 10rem is about the footer's height on a phone, so a field that gets the focus scrolls clear of it. */
form :global(input) { scroll-margin-bottom: 10rem }
.machines :global(.machine-row) { padding-block: .25rem }
