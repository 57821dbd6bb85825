.dates { display: grid; grid-template-columns: repeat(2, minmax(0, 1fr)); gap: .5rem }
.dates label { color: var(--muted-foreground); font-size: .8rem; font-weight: 400 }
.dates input { width: 100%; color: var(--foreground) }
