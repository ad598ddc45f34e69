/* It's dark in either theme, so its colors are the dark ones. */
.headline {
  position: relative; display: flex; align-items: end; justify-content: space-between; gap: .5rem;
  padding: .875rem 1rem 1.375rem; border-radius: .75rem; overflow: hidden;
  color-scheme: dark; color: #f6f3ec; background: #23272e;
}
.headline::after {
  content: ""; position: absolute; inset: auto 0 0; height: .5rem;
  background: repeating-linear-gradient(-45deg, var(--urgency) 0 10px, transparent 0 20px);
}
h2 { margin: 0; font-size: .75rem; letter-spacing: .08em; text-transform: uppercase; color: #b9bec7 }
.answer { margin: .25rem 0; font-size: 1.3125rem; font-weight: 700; line-height: 1.2; overflow-wrap: anywhere }
em { font-style: normal; white-space: nowrap; color: var(--urgency) }
.why { margin: 0; font-size: .875rem; color: #d3d6dc }
.stakes { margin-top: .5rem; padding-top: .5rem; border-top: 1px solid #4a505a }
button { margin-top: .5rem; color: #23272e; background: var(--machine) }
.picture { flex: none; width: 4.5rem; margin-bottom: -.875rem }

@media print {
  .headline { color-scheme: light; color: inherit; background: none; border: 1px solid var(--urgency) }
  h2, .why { color: inherit }
}
