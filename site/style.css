@import "stet/look";

@palette { color: #23683f; gray: warm }

:root {
  --font-heading: "Iowan Old Style", "Palatino Linotype", Palatino, Georgia, serif;
  --panel-radius: 14px;
  --paper: #f5eedf;
  --card-paper: #fffbf1;
  --leaf: #23683f;
  --cream: #fbf7e4;
  --wall: #c48a70;
  --wall-ink: #2e150c;
  --bench: #4a3327;
  --gold: #f3c969;
}

body { background: var(--paper) }
h1, h2, h3 { font-family: var(--font-heading); letter-spacing: 0 }

.note {
  display: grid;
  gap: 0.5rem;
  align-content: start;
  padding: 0.8rem 1rem;
  border-radius: var(--panel-radius);
  background: var(--card-paper);
  box-shadow: inset 0 0 0 1px #4a332714;
  font-size: 0.875rem;
  line-height: 1.35;

  & > header { display: flex; align-items: baseline; justify-content: space-between; gap: 0.5rem }
  & h2 { font-size: 1.15rem }
  & p { margin: 0 }
  & .count { font-weight: 600 }
  & .pair { display: grid; grid-template-columns: repeat(2, minmax(0, 10rem)); place-content: center; align-items: center; gap: 1rem }
}

/* Toasts go at the top, where they cover none of the bench's buttons. */
.toasts { --toasts-inset: 0.6rem 0 auto; margin-inline: auto }

/* On a short screen the cards tighten up, so that all three fit beside the bench. */
@media (width >= 50rem) and (height < 47rem) {
  .note { gap: 0.35rem; padding-block: 0.6rem }
  .note .pair { grid-template-columns: 6.25rem 6.25rem }
  .note.tip .pair { grid-template-columns: 6.25rem 1fr }
}
