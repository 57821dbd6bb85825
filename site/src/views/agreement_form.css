.pair { display: grid; grid-template-columns: repeat(2, minmax(0, 1fr)); gap: .5rem }
.pair input:not([type=checkbox]) { width: 100%; color: var(--foreground) }
.times label { color: var(--muted-foreground); font-size: .8rem; font-weight: 400 }

/* A reason that's scrolled into view brings the buttons with it. */
[role=alert] { scroll-margin-bottom: 6rem }
