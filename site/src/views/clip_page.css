small { margin-left: .4rem; color: var(--muted-foreground); font: .9rem var(--font-sans); letter-spacing: 0; white-space: nowrap }

.suite {
  display: flex;
  flex-wrap: wrap;
  border: 1px solid var(--border);
  border-radius: 12px;
  background: var(--card);
  overflow: hidden;
}
