.group { display: grid; gap: .65rem }
.group > header { display: flex; flex-wrap: wrap; align-items: baseline; gap: 0 .9rem }
.group p { color: var(--muted-foreground); font-size: .875rem }

.group-ready { --tone: var(--cleared) }
.group-if_muted { --tone: var(--if-muted) }
.group-near_miss { --tone: var(--blocked) }
.group-far_off { --tone: var(--muted-foreground) }

.count { margin-left: .2rem; color: var(--tone) }

.overview, .jumps { display: flex; flex-wrap: wrap; align-items: center; gap: .4rem }
.overview { justify-content: space-between; gap: .7rem; width: 100%; margin-top: .4rem }
