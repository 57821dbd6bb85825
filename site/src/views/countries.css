.presets { display: flex; flex-wrap: wrap; gap: .3rem }
