.strip { position: relative; height: 14px }
.segment { position: absolute; inset-block: 0; border-radius: 3px; border-inline: 1px solid var(--card) }

.bracket {
  position: absolute;
  inset-block: -5px;
  border: 2px solid var(--foreground);
  border-radius: 5px;
  pointer-events: none;
}

/* Each standing has its own pattern, for those who can't tell the colors apart. */
.is-cleared { background: var(--cleared) }
.is-if_muted { background: var(--if-muted-pattern) }
.is-blocked { background: var(--blocked-pattern) }

.legend {
  display: flex;
  flex-wrap: wrap;
  gap: .25rem 1rem;
  margin: 0;
  padding: 0;
  color: var(--muted-foreground);
  font-size: .8rem;
}

.legend li { display: flex; align-items: center; gap: .4rem; margin: 0 }
.swatch { width: 20px; height: 10px; border-radius: 2px }
