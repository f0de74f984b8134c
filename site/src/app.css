.page { max-width: 100rem; margin: auto; padding: 0 1rem 1rem; background: none }

header { display: flex; align-items: center; gap: 0 1.5rem; min-height: 4.5rem }
hgroup { flex: 1 }
h1 { color: #173f28; font-size: 1.6rem }
hgroup p { margin: 0; font-size: 0.9rem }

main {
  --height: clamp(30rem, 100dvh - 5.5rem, 58rem);
  display: grid;
  grid-template:
    "shelf orders bench notes" var(--height)
    "album album album album" auto
    / minmax(16rem, 18%) 13.5% minmax(0, 1fr) clamp(18.5rem, 23%, 20rem);
  gap: 0.75rem;
}

.notes {
  grid-area: notes;
  display: flex;
  flex-direction: column;
  gap: 0.75rem;
  overflow-y: auto;
  scrollbar-width: thin;
}

@media (width < 80rem) {
  main {
    grid-template:
      "shelf bench notes" var(--height)
      "orders orders orders" auto
      "album album album" auto
      / 16rem minmax(0, 1fr) 20rem;
  }
}

@media (width < 72rem) {
  main {
    grid-template:
      "bench notes" min(var(--height), 44rem)
      "orders orders" auto
      "shelf shelf" auto
      "album album" auto
      / minmax(0, 1fr) 19rem;
  }
}

@media (width < 50rem) {
  .page { padding: 0 0.5rem 1rem }
  header { flex-wrap: wrap; justify-content: space-between; gap: 0.25rem 0.5rem; padding: 0.6rem 0.5rem }
  hgroup { flex-basis: 100% }
  h1 { font-size: 1.45rem }
  hgroup p { display: none }

  main {
    grid-template:
      "bench" clamp(24rem, 100svh - 9rem, 140vw)
      "orders" auto
      "notes" auto
      "shelf" auto
      "album" auto
      / minmax(0, 1fr);
  }

  .notes { display: grid; grid-template-columns: repeat(auto-fit, minmax(17rem, 1fr)) }
}
