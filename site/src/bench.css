.bench {
  grid-area: bench;
  container-type: inline-size;
  display: grid;
  grid-template-rows: minmax(0, 1fr) auto auto;
  grid-template-columns: minmax(0, 1fr);
  overflow: hidden;
  border-radius: var(--panel-radius);
  background: var(--bench);
}

hgroup {
  grid-area: 1 / 1;
  place-self: end start;
  max-width: calc(50% - 9.75rem);
  padding: 0 0 0.3rem 1.25rem;
  color: var(--cream);
  pointer-events: none;
}

h2 { font-size: 1.6rem; font-style: italic }
hgroup p { margin: 0; color: inherit; font-size: 0.78rem; opacity: 0.8 }

/* Its row stays when it's empty, so that the plant keeps its size from one bud to the next. */
.preview {
  min-height: 1.5rem;
  margin: 0;
  padding: 0 0.5rem 0.5rem;
  color: var(--cream);
  font-size: 0.8rem;
  line-height: 1rem;
  text-align: center;
}

.preview strong { color: var(--gold) }

.tools {
  display: flex;
  justify-content: center;
  gap: 0.5rem;
  padding: 0 0.75rem;
}

button {
  height: 2.9rem;
  border: 0;
  border-radius: 2rem;
  font-size: 1rem;
  font-weight: 600;
}

button:focus-visible { outline: 2px solid var(--cream); outline-offset: 2px }

.round { flex: none; width: 2.9rem; padding: 0; background: #ffffff1c; color: var(--cream) }
.round:hover { background: #ffffff33 }

.grow { padding: 0 1.3rem; background: var(--cream); color: #173f28 }
.grow:hover { background: white }

/* Its width is fixed so that the other buttons stay put when its words change. */
.cut { width: 12.25rem; padding: 0; background: var(--gold); color: var(--wall-ink) }
.cut:hover { background: #ffdc8a }

button[aria-disabled="true"] { opacity: 0.45; cursor: default }

.report { display: flex; align-items: center; gap: 0.75rem; padding: 0 1rem }

.news {
  flex: 1;
  display: grid;
  place-items: center;
  min-height: 2.75rem;
  margin: 0;
  color: var(--cream);
  font-size: 0.9rem;
  line-height: 1.25;
  text-align: center;
}

.take-back {
  flex: none;
  height: 2rem;
  min-height: 0;
  padding: 0 0.75rem;
  background: #ffffff1c;
  color: var(--cream);
  font-size: 0.8rem;
  font-weight: 400;
}

.take-back:hover { background: #ffffff33 }

/* Beside that button the news can't make its row taller, which would move Grow and Cut. */
.news:has(+ .take-back) {
  contain: size;
  place-items: safe center start;
  overflow-y: auto;
  font-size: 0.85rem;
  text-align: start;
}

.photo { grid-area: 1 / 1; place-self: end; margin: 0 1.25rem 0.9rem 0 }

/* These stand in for the board and the tip's card, when those aren't beside the bench. */
.to-orders {
  grid-area: 1 / 1;
  place-self: start end;
  height: 2.25rem;
  margin: 0.45rem 0.45rem 0 0;
  padding: 0 0.55rem;
  border-radius: 2px;
  background: var(--card-paper);
  box-shadow: 0 2px 4px #2e150c66;
  color: #173f28;
  font: italic 600 1rem var(--font-heading);
  rotate: 2deg;
}

.lens {
  grid-area: 1 / 1;
  place-self: start;
  width: min(6.25rem, 26cqw);
  margin: 0.4rem;
  padding: 0.2rem;
  border-radius: 50%;
  background: var(--card-paper);
  box-shadow: 0 2px 4px #2e150c66;
  pointer-events: none;
}

@media (width >= 80rem) { .to-orders { display: none } }
@media (width >= 50rem) { .lens { display: none } }

/* On a narrow bench, the label has no room beside the turntable and gets a row below it. */
@container (width < 34rem) {
  hgroup { grid-area: 2 / 1; place-self: center; max-width: none; padding: 0 0.9rem 0.5rem; text-align: center }
  h2 { display: inline; margin-right: 0.5rem; font-size: 1.25rem }
  hgroup p { display: inline }
  .photo { margin-right: 0.75rem }
  .lens { align-self: end; margin-bottom: 0 }
  .news { min-height: 3.25rem; font-size: 0.85rem }
}

/* On a phone, the plant is turned by a finger, and the two main buttons get the whole row. */
@container (width < 29rem) {
  .tools .round { display: none }
  .grow { flex: 2; padding: 0; font-size: 0.95rem }
  .cut { flex: 3; font-size: 0.95rem }
  .take-back { width: 5.25rem; height: 2.5rem; padding: 0 0.6rem; white-space: normal; line-height: 1.1 }
  .take-back :global(svg) { display: none }
}
