.cut {
  --tone: var(--blocked);
  display: flex;
  flex: 1 1 19rem;
  flex-direction: column;
  gap: .8rem;
  padding: 1.25rem;
}

.judgment { display: grid; flex: 1 0 auto; align-content: start; gap: .5rem; min-height: 9rem }

h2 { font-size: 1.9rem; line-height: 1.15 }
p { color: var(--muted-foreground) }
.usable { color: var(--cleared) }
.short { color: var(--if-muted) }
.blocked { color: var(--blocked) }
b { color: var(--foreground) }

/* Below the timeline, it can change its height without moving a handle that's being dragged. */
@container (width < 43.25rem) {
  .cut { order: 1; border-top: 1px solid var(--border) }
  .judgment { min-height: 0 }
}
