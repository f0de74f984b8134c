.bud { flex: 1 }
.picker { display: grid; grid-template-columns: repeat(8, 1fr); gap: 0.25rem }
button { min-width: 0; min-height: 2rem; height: 2rem; padding: 0; border-radius: 1rem }
button.awake { color: var(--muted-foreground); text-decoration: line-through }
button[aria-pressed="true"] { border-color: #b9821f; background: var(--gold); color: var(--wall-ink) }
