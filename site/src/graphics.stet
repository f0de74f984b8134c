// A browser can reset its graphics, which wipes its canvases, on the page and off it.
import browser
import ./pen { scratch_pen }

// It goes up when the browser can draw again. All that was painted before has to be painted anew.
pub var resets = 0

task count_resets {
  document.on_contextrestored(_ => @resets += 1, capture: true)

  // The document hears nothing of a canvas that's off the page, so this one speaks for those.
  witness = scratch_pen(1.0, 1.0)
  witness.fill_rect(0, 0, 1, 1)
  loop {
    _ = await witness.canvas.next_contextrestored()
    @resets += 1
    witness.fill_rect(0, 0, 1, 1)
  }
}
