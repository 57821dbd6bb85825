.timeline, .tracks {
  --names: 13.5rem;
  display: grid;
  grid-template-columns: var(--names) minmax(0, 1fr);
  align-items: center;
  gap: .35rem 0;
}

.timeline { width: 100%; padding: 1rem 2rem 1rem 1.25rem; border-top: 1px solid var(--border) }
.tracks { position: relative; grid-column: 1 / -1; padding-block: .4rem }
.name { display: flex; grid-column: 1; align-items: center; gap: .5rem; font-size: .85rem }
.lane { position: relative; grid-column: 2 }

.ruler { height: 1rem; color: var(--muted-foreground); font-size: .72rem }
.ruler span { position: absolute; translate: -50% }

.track { height: 1.6rem; border-radius: 4px; background: var(--sidebar) }

.piece {
  position: absolute;
  inset-block: 0;
  border-radius: 4px;
  background: #1f5c4b;
  font-size: .72rem;
  line-height: 1.6rem;
  text-indent: .5rem;
  white-space: nowrap;
  overflow: hidden;
  text-overflow: ellipsis;
}

.piece[data-state="lacking"] { background: #8f3835 }
.piece[data-state="muted"] { background: var(--muted); color: var(--muted-foreground) }

.overlay { position: absolute; inset: 0 0 0 var(--names); pointer-events: none }
.playhead { position: absolute; inset-block: -.3rem; z-index: 1; border-left: 2px solid var(--ring) }
.selection { position: absolute; inset-block: 0; border: 2px solid var(--foreground); border-radius: 5px; background: #ffffff12 }

/* With little room, each name goes above its track. */
@container (width < 36rem) {
  .timeline, .tracks { --names: 0rem }
  .timeline { padding-inline: 1.5rem }
  .name { z-index: 2; grid-column: 2; justify-self: start; margin-left: .4rem; background: var(--card) }
  .selection { background: none }
}
