.cut {
  --tone: var(--blocked);
  display: flex;
  flex: 1 1 19rem;
  flex-direction: column;
  gap: .8rem;
  padding: 1.25rem;
}

/* Its height doesn't follow its text, or the timeline would move while a handle is being dragged. */
.judgment {
  display: grid;
  flex: 1 0 9rem;
  align-content: start;
  gap: .5rem;
  contain: size;
  overflow-y: auto;
}

h2 { font-size: 1.9rem; line-height: 1.15 }
p { color: var(--muted-foreground) }
.usable { color: var(--cleared) }
.short { color: var(--if-muted) }
.blocked { color: var(--blocked) }
