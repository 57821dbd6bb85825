small { display: block; color: var(--muted-foreground) }
small a { color: inherit }
.status { white-space: normal }
.buttons { display: flex; justify-content: end; gap: .25rem }
.buttons button { margin-inline: 0 }

@container (width >= 48rem) {
  .terms { min-width: 16rem; padding-block: .4rem }
}
