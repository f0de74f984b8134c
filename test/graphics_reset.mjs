#!/usr/bin/env node
// A page test can't wipe a canvas as the browser does, so this crashes a real graphics process.
import assert from "node:assert/strict"
import { withPage } from "./support/chromium.mjs"
import { click, expectPictures, isSame, photo, pictures, resetGraphics } from "./support/pictures.mjs"

const saved = page => page.run("localStorage.garden")

// A first visit's pictures come back with no press, and the cut can still be taken back.
await withPage(1366, 800, async page => {
  await click(page, `[aria-label="Bud 3"]`)
  const [uncut] = await pictures(page)
  await page.send("Input.dispatchKeyEvent", { type: "keyDown", key: "c" })
  const before = { pictures: await pictures(page), photo: await photo(page), saved: await saved(page) }
  assert.equal(JSON.parse(before.saved).shelf.length, 1)

  await resetGraphics(page)
  await expectPictures(page, before.pictures)
  assert(isSame(await photo(page), before.photo), "The photo isn't as it was.")
  assert.equal(await saved(page), before.saved)

  await click(page, ".take-back")
  assert(isSame((await pictures(page))[0], uncut), "Alba isn't painted as before the cut.")
})
