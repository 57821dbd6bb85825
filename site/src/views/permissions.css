.permissions, .paperwork { display: grid; grid-template-columns: minmax(0, 1fr) }
.permissions { gap: .4rem }
.paperwork { gap: 1.25rem }
.lacking { display: flex; color: var(--blocked) }
.whole { display: flex; color: var(--cleared) }
header { display: flex; flex-wrap: wrap; align-items: center; gap: .5rem 1rem; min-height: 2.6rem }
.standing { flex: 1 1 18rem }
.note { display: block; color: var(--muted-foreground) }
