.ways { display: flex; flex-wrap: wrap; align-items: center; gap: .4rem; color: var(--muted-foreground); font-size: .82rem }

/* These have to be above the link that covers their card. */
.ways a { position: relative; z-index: 2 }
