.opener { border-radius: 2rem; background: var(--card-paper); box-shadow: 0 0 0 1px #4a332724 }
.help { width: min(36rem, 100vw - 2rem); background: var(--card-paper) }
h2 { color: #173f28; font-size: 1.5rem; outline: none }
ol { display: grid; gap: 0.4rem; margin: 0 0 0.75rem; padding-left: 1.25rem }
footer { display: flex; justify-content: space-between }

@media (hover: none) { .keys { display: none } }
