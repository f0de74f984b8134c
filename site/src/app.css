.page { max-width: 100rem; margin: auto; padding: 0 1rem 1rem; background: none }

header { display: flex; align-items: center; gap: 1.5rem; min-height: 4.5rem }
hgroup { flex: 1 }
h1 { color: #173f28; font-size: 1.6rem }
hgroup p { margin: 0; font-size: 0.9rem }

main {
  display: grid;
  grid-template:
    "shelf bench notes" max(42rem, 100dvh - 5.5rem)
    "album album album" auto
    / 16rem minmax(0, 1fr) 20rem;
  gap: 0.75rem;
}

.notes { grid-area: notes; display: flex; flex-direction: column; gap: 0.75rem; min-height: 0 }
