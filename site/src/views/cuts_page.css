.source { display: flex; align-items: center; gap: .75rem; color: inherit; text-decoration: none }
.thumb { flex: none; width: 5.5rem; border-radius: 4px; overflow: hidden }
.status { white-space: normal }
.spare { display: block; color: var(--muted-foreground) }
.row { column-gap: 1.5rem }
