.stage {
  grid-area: 1 / 1;
  width: 100%;
  height: 100%;
  cursor: grab;

  /* A finger turns the plant by moving sideways, and can still scroll the page. */
  touch-action: pan-y pinch-zoom;
}

.stage:active { cursor: grabbing }
