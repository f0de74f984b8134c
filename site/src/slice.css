figure { display: grid; place-items: center; margin: 0 }
.cells, figcaption { grid-area: 1 / 1 }
.cells { width: 100%; aspect-ratio: 1 }

figcaption {
  max-width: 45%;
  margin: 0;
  color: #173f28;
  font: italic 600 0.95rem / 1.05 var(--font-heading);
  text-align: center;
}
