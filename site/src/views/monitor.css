.monitor { position: relative; flex: 1.2 1 24rem; align-content: center; background: black }

.tally {
  position: absolute;
  inset: .75rem auto auto .75rem;
  padding: .15rem .6rem;
  border-radius: 5px;
  background: #b02c26;
  font-weight: 600;
  font-variant-numeric: tabular-nums;
}

.tally.lit { background: #0f6b4f }

.transport {
  position: absolute;
  inset: auto 0 0;
  display: grid;
  grid-template-columns: auto 1fr;
  align-items: center;
  gap: 0 .75rem;
  padding: 1.5rem .75rem .6rem;
  background: linear-gradient(transparent, #000c);
}

.transport input { width: 100% }
.heard { display: flex; grid-column: 1 / -1; align-items: center; justify-content: end; gap: .4rem; font-size: .82rem }
