.portrait { display: block; width: 100%; aspect-ratio: 1; border-radius: 10px; background: var(--wall) }
