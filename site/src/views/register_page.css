small { display: block; color: var(--muted-foreground) }
small a { color: inherit }
.status { white-space: normal }
