@import "stet/look";

@palette { color: #23683f; gray: warm }

:root {
  --font-heading: "Iowan Old Style", "Palatino Linotype", Palatino, Georgia, serif;
  --panel-radius: 14px;
  --paper: #f5eedf;
  --card-paper: #fffbf1;
  --leaf: #23683f;
  --cream: #fbf7e4;
  --wall: #c48a70;
  --wall-ink: #2e150c;
  --bench: #4a3327;
  --gold: #f3c969;
}

body { background: var(--paper) }
h1, h2, h3 { font-family: var(--font-heading); letter-spacing: 0 }
