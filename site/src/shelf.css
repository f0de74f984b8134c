.shelf {
  --row: 10.625rem;
  grid-area: shelf;
  display: grid;
  grid-template: auto minmax(0, 1fr) auto / minmax(0, 1fr);
  overflow: hidden;
  border-radius: var(--panel-radius);
  background: var(--wall);
  color: var(--wall-ink);
}

header { display: flex; align-items: baseline; justify-content: space-between; padding: 0.8rem 1rem 0 }
h2 { font-size: 1.15rem }
header p { margin: 0; font-size: 0.875rem; font-weight: 600 }

/* The planks are a background, so that the empty ones show too. */
.planks {
  position: relative;
  min-height: var(--row);
  overflow: auto;
  outline: none;
  scrollbar-color: var(--bench) transparent;
  scrollbar-width: thin;
  background: linear-gradient(transparent 7.6rem, #7b573d 0 8.1rem, var(--bench) 0) local 0 0 / 100% var(--row);
}

.hint { position: absolute; inset: 2rem 1.25rem auto; margin: 0; font-size: 0.9rem; text-align: center }

ul {
  display: grid;
  grid-template-columns: repeat(auto-fill, minmax(7rem, 1fr));
  grid-auto-rows: var(--row);
  margin: 0;
  padding: 0;
  list-style: none;
}

li { position: relative; margin: 0 }

.fetch { display: block; width: 100%; height: 100%; padding: 0 0 1.125rem; border-radius: 0; outline-offset: -3px }
.fetch:hover { background: #ffdea52b }
.name { display: block; color: var(--cream); font: italic 600 0.95rem / 1.5rem var(--font-heading); text-align: center }
.moon { color: var(--gold); font-style: normal }

.readiness {
  position: absolute;
  inset: auto 0 0.25rem;
  margin: 0;
  color: #fbf7e4c4;
  font-size: 0.75rem;
  line-height: 1rem;
  text-align: center;
  pointer-events: none;
}

.ready { color: var(--gold); font-weight: 700 }

.give {
  position: absolute;
  inset: 8rem 0 auto auto;
  width: 1.6rem;
  height: 1.5rem;
  min-height: 0;
  padding: 0;
  border: 0;
  background: none;
  color: #fbf7e499;
}

.give:hover { color: white }

.adopt { height: 2.75rem; border: 0; border-radius: 0; background: #3a271d; color: var(--cream); outline-offset: -4px }
.adopt:hover { background: #5c4030 }
