.blockers { display: grid; gap: .3rem; margin: 0; padding: 0; font-size: .875rem }
.blockers li { display: flex; gap: .5rem; margin: 0 }
.blockers :global(svg) { flex: none; margin-top: .2em; color: var(--tone) }
