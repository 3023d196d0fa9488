.sky { fill: var(--sky); transition: fill 1.2s; }
