.result {
  position: relative;
  display: flex;
  align-items: start;
  gap: 1.1rem;
  padding: .75rem 1.1rem .75rem .75rem;
  border: 1px solid var(--border);
  border-radius: 12px;
  background: var(--card);
}

.still { position: relative; flex: none; width: 12.5rem; border-radius: 7px; overflow: hidden }

.length {
  position: absolute;
  inset: auto .35rem .35rem auto;
  padding: 0 .35rem;
  border-radius: 4px;
  background: #000b;
  font-size: .75rem;
}

.about { display: grid; flex: 1; align-self: stretch; align-content: center; gap: .7rem; min-width: 0; padding-block: .2rem }
.about header { display: flex; flex-wrap: wrap; align-items: baseline; gap: 0 .8rem }
.about header p { color: var(--muted-foreground); font-size: .82rem }
h3 { font-size: 1.1rem }
h3 a { color: inherit; text-decoration: none }

/* The title's link covers the whole card. */
h3 a::after { content: ""; position: absolute; z-index: 1; inset: 0 }
.result:hover { border-color: var(--tone) }

.outcome { color: var(--muted-foreground) }
.outcome strong { color: var(--tone); font-size: 1rem }
.gain { color: var(--if-muted) }

@container (width < 32rem) {
  .result { flex-direction: column; align-items: stretch; gap: .6rem; padding: .75rem }
  .still { width: auto }
}
