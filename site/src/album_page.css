.scores { display: flex; gap: 1.5rem; margin: 0; text-align: center }
dt { color: var(--muted-foreground); font-size: 0.75rem; font-weight: 400 }
dd { min-width: 2.25rem; margin: 0; color: #173f28; font: 600 1.35rem / 1.1 var(--font-heading) }

.album { grid-area: album; padding: 1.25rem 0 0.5rem }
header { display: flex; flex-wrap: wrap; align-items: baseline; gap: 0 1rem; margin-bottom: 0.75rem }
h2 { color: #173f28; font-size: 1.4rem }
h3 { margin: 0.3rem 0 0; font-size: 1.05rem }
p { margin: 0; color: var(--muted-foreground); font-size: 0.85rem; line-height: 1.3 }

ul {
  display: grid;
  grid-template-columns: repeat(auto-fit, minmax(9.5rem, 1fr));
  gap: 0.75rem;
  margin: 0;
  padding: 0;
  list-style: none;
}

li {
  display: flex;
  flex-direction: column;
  gap: 0.2rem;
  margin: 0;
  padding: 0.6rem;
  border-radius: var(--panel-radius);
  background: var(--card-paper);
  box-shadow: 0 0 0 1px #4a332714;
}

li.prize { box-shadow: 0 0 0 3px var(--gold) }
.tally { margin-top: auto; padding-top: 0.3rem; color: var(--foreground); font-size: 0.75rem }
