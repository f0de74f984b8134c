// A canvas for a still picture. Use it for any new one, since it knows when to paint again.
import browser
import ./graphics

// `on.paint` runs when the canvas appears, when its size or its subject changes, and after the
// browser resets its graphics. So `subject` has to spell out all that the picture depends on.
// Give it a class, or your file's style sheet won't reach it.
pub view Picture(subject: Str, on.paint: HTMLCanvasElement, ...canvas) {
  // An observer reports a new canvas, and each change of its size. That includes its removal.
  fn paint_if_shown(canvas: HTMLCanvasElement) {
    if canvas.is_connected { on.paint(canvas) }
  }

  // A new key puts a new canvas in the old one's place.
  <canvas
    key="{subject} {graphics.resets}"
    on.mount={ResizeObserver(_ => paint_if_shown(element)).observe(element)}
    ...
  ></canvas>
}
