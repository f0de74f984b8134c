.forecast { font-weight: 600 }

progress { width: 100%; height: 0.6rem; background: #eadfc6 }
progress::-webkit-progress-value { background: #d99a2b; transition: width 150ms linear }
progress::-moz-progress-bar { background: #d99a2b }

dl { display: grid; grid-template-columns: repeat(3, 1fr); gap: 0.5rem; margin: 0 }
dt { color: var(--muted-foreground); font-size: 0.75rem; font-weight: 400 }
dd { margin: 0; font-variant-numeric: tabular-nums; font-weight: 600 }
