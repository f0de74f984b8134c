canvas { display: block; width: 100%; aspect-ratio: 1; border-radius: 10px }
.portrait { background: var(--wall) }
.silhouette { background: var(--paper) }
