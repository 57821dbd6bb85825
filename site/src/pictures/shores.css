.far { fill: var(--far) }
.near { fill: var(--near) }
.sea { fill: var(--sea) }
.girders { fill: none; stroke: var(--near); stroke-width: 2.4; stroke-linejoin: round }
.windows { stroke: #ffefc2; stroke-width: 3.5; stroke-dasharray: 3 2 }

.paint { fill: color-mix(in srgb, var(--coat) calc(var(--exposure, 1) * 90%), var(--near)) }
.coat-0 { --coat: #bd4434 }
.coat-1 { --coat: #e0a03a }
.coat-2 { --coat: #ddd2c0 }
.coat-3 { --coat: #41748f }
