.drawing { position: relative; display: flex; height: 2.75rem; margin: 0 16px .375rem; border-radius: 4px; overflow: hidden }
.drawing .ground { display: grid; place-items: center; container-type: inline-size; outline: 1px solid var(--card) }
.drawing span { padding-inline: .375rem; border-radius: 4px; font-size: .75rem; font-weight: 600; white-space: nowrap; background: var(--card) }
@container (width < 7.5rem) { .drawing span { display: none } }

/* The shadow fades whatever isn't picked. */
.picked {
  position: absolute; inset-block: 0; border: 2px solid var(--foreground); border-radius: 4px;
  box-shadow: 0 0 0 100vw color-mix(in srgb, var(--card) 65%, transparent);
}

.choices { display: flex; flex-wrap: wrap; gap: .5rem }
.choices button { flex: 1 1 auto }
.choices .primary { flex-basis: 100% }

.history { padding-top: .75rem; border-top: 1px solid var(--border); font-size: .8125rem }
h3 { margin: 0 0 .25rem; font-size: inherit }
ul { margin: 0; padding: 0; list-style: none }
li { display: flex; justify-content: space-between; gap: 1rem; margin: .125rem 0; overflow-wrap: anywhere }
li small { flex: none }
