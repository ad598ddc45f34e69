.stack { font-size: .875rem }
.statuses { display: grid; grid-template-columns: auto 1fr; gap: .375rem 1rem; align-items: start; margin: 0 }
dt { display: flex; align-items: center; gap: .5rem; font-weight: 600; color: inherit }
dd { margin: 0 }
.ground { width: 1.625rem; height: .875rem; border-radius: 3px }
ul { margin: 0; padding-left: 1.125rem }
