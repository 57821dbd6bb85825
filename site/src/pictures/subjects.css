.afloat { filter: brightness(var(--exposure, 1)) }
