.fields { display: grid; gap: 1.15rem }
.outlet { display: flex; align-items: center; justify-content: space-between; min-height: 1.8rem }
.outlet button { color: var(--muted-foreground) }
