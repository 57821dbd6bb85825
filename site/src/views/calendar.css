.calendar { display: grid; grid-template-columns: repeat(auto-fit, minmax(min(24rem, 100%), 1fr)); gap: 1.25rem }

.outlet {
  display: grid;
  grid-template-columns: 6rem minmax(0, 1fr);
  align-items: center;
  gap: .3rem 0;
  padding-right: 1.25rem;
  font-size: .85rem;
}

h3 { font-size: .9rem; font-weight: 700 }
.ends { display: flex; justify-content: space-between; color: var(--muted-foreground); font-size: .75rem }
.line { position: relative; height: 1.4rem; font-size: .72rem; line-height: 1.4rem; white-space: nowrap }
.term, .gap { position: absolute; inset-block: 0 }
.term { border-radius: 3px; text-align: center; overflow: hidden }

.shade-0 { background: #1f5c4b }
.shade-1 { background: #23577d }
.shade-2 { background: #4c4a8c }
.shade-3 { background: #476027 }

/* A gap of one day in ten years still has to be plain to see, so its label may be wider than it is. */
.gap { display: flex; align-items: center; justify-content: center; min-width: 3px; background: var(--blocked-pattern) }
.gap b { padding: 0 .35rem; border-radius: 3px; background: var(--blocked); color: #2b0b09; line-height: 1rem }
