/* It's cork, in a frame of the shelf's wood. */
.board {
  grid-area: orders;
  display: grid;
  grid-template: auto minmax(0, 1fr) auto / minmax(0, 1fr);
  overflow: hidden;
  border-radius: var(--panel-radius);
  outline: none;
  background: var(--bench);
  color: var(--cream);
}

header { display: flex; flex-wrap: wrap; align-items: center; gap: 0 0.6rem; padding: 0.8rem 0.75rem 0.5rem }
h2 { flex: 1; margin: 0; font-size: 1.15rem }
p { margin: 0 }
.filled { font-size: 0.875rem }
.purse { display: flex; align-items: center; gap: 0.2rem; color: var(--gold); font-weight: 600 }

ul {
  display: grid;
  grid-template-columns: repeat(auto-fit, minmax(min(14rem, 100%), 1fr));
  gap: 0.9rem 0.75rem;
  margin: 0 0.3rem;
  padding: 0.9rem 0.45rem 0.6rem;
  overflow: hidden auto;
  scrollbar-color: var(--bench) transparent;
  scrollbar-width: thin;
  list-style: none;
  background:
    radial-gradient(#4a332733 1px, transparent 1.5px) 0 0 / 7px 9px,
    radial-gradient(#ffdea540 1px, transparent 1.5px) 3px 4px / 11px 7px,
    #b0825a;
  box-shadow: inset 0 1px 5px #2e150c80;
}

.slip {
  position: relative;
  display: grid;
  grid-template:
    "number days" auto
    "wish wish" auto
    "reward reward" auto
    "suited suited" minmax(2.5rem, 1fr)
    / 1fr auto;
  gap: 0.2rem 0.25rem;
  margin: 0;
  padding: 0.7rem 0.55rem 0.5rem;
  border-radius: 2px;
  background: var(--card-paper);
  box-shadow: 0 2px 4px #2e150c66;
  color: var(--wall-ink);
  font-size: 0.75rem;
  line-height: 1.25;
  rotate: -0.6deg;
}

.slip:nth-child(even) { rotate: 0.6deg }

/* This is its pin. */
.slip::before {
  content: "";
  position: absolute;
  inset: -0.3rem auto auto calc(50% - 0.375rem);
  width: 0.75rem;
  height: 0.75rem;
  border-radius: 50%;
  background: radial-gradient(circle at 35% 30%, #ffeab5, #d99a2b 60%);
  box-shadow: 0 1px 2px #2e150c99;
}

h3 { grid-area: number; margin: 0; font: inherit; font-weight: 700 }
.wish { grid-area: wish; color: #173f28; font: italic 600 1rem / 1.15 var(--font-heading) }
.reward { grid-area: reward; display: flex; align-items: center; gap: 0.15rem; color: #85570b; font-weight: 600 }
.days { grid-area: days; color: var(--muted-foreground); font-variant-numeric: tabular-nums }
.few { color: #a8321c; font-weight: 600 }

.suited {
  grid-area: suited;
  display: flex;
  flex-wrap: wrap;
  align-content: start;
  align-items: center;
  gap: 0.25rem;
  margin-top: 0.2rem;
  padding-top: 0.4rem;
  overflow-y: auto;
  scrollbar-width: thin;
  border-top: 1px dashed #4a332740;
  color: var(--muted-foreground);
}

.suited button {
  height: 1.75rem;
  min-height: 0;
  padding: 0 0.55rem;
  border: 0;
  border-radius: 1rem;
  background: var(--leaf);
  color: var(--cream);
  font: italic 600 0.9rem var(--font-heading);
}

.suited button:hover { background: #173f28 }
.suited button:focus-visible { outline: 2px solid var(--gold); outline-offset: -4px }

.buy {
  flex-wrap: wrap;
  align-content: center;
  gap: 0 0.4rem;
  height: 2.75rem;
  margin-top: 0.3rem;
  border: 0;
  border-radius: 0;
  outline-offset: -4px;
  background: #3a271d;
  color: var(--cream);
  line-height: 1.15;
}

.buy:hover { background: #5c4030 }
.buy small { color: inherit; font-size: 0.72rem; opacity: 0.85 }
.buy.affordable { color: var(--gold); font-weight: 600 }

/* Beside the bench the board can't grow, so a long list of names scrolls within its slip. */
@media (width >= 80rem) {
  ul { grid-auto-rows: minmax(8rem, auto) }
  .purse { flex-basis: 100% }
}
