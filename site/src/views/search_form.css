.fields { display: grid; gap: 1.15rem }
fieldset { display: grid; gap: .45rem; min-width: 0 }
.presets { display: flex; flex-wrap: wrap; gap: .3rem }
.outlet { display: flex; align-items: center; justify-content: space-between; min-height: 1.8rem }
.outlet button { color: var(--muted-foreground) }
.dates { display: grid; grid-template-columns: repeat(2, minmax(0, 1fr)); gap: .5rem }
.dates label { color: var(--muted-foreground); font-size: .8rem; font-weight: 400 }
.dates input { width: 100%; color: var(--foreground) }
