#!/usr/bin/env node
// Harder cases than test/graphics_reset.mjs has. Run `stet build`, and then this with
// SITE=site/tmp/site.
import { withPage } from "../test/support/chromium.mjs"
import { click, expectPictures, pictures, resetGraphics, until } from "../test/support/pictures.mjs"

// Every kind of picture comes back after each reset, even one that's begun while the browser can't
// draw. Only a phone has the lens on its bench.
await withPage(390, 750, async page => {
  await click(page, ".grow")
  await until("the album had a leaf", () => page.run(`document.querySelector(".album .portrait") !== null`))
  await click(page, ".adopt")
  await click(page, `[aria-label="Bud 1"]`)
  await click(page, ".cut")
  await click(page, `[aria-label="Put Alba on the bench"]`)
  const withAlba = await pictures(page)
  await click(page, `[aria-label="Put Luna on the bench"]`)
  const withLuna = await pictures(page)
  await click(page, `[aria-label="Put Alba on the bench"]`)
  await pictures(page)

  await resetGraphics(page)
  await click(page, `[aria-label="Put Luna on the bench"]`)
  await expectPictures(page, withLuna)
  await resetGraphics(page)
  await expectPictures(page, withLuna)
  await click(page, `[aria-label="Put Alba on the bench"]`)
  await expectPictures(page, withAlba)
})

// Chromium takes a canvas off the GPU once its pixels have been read a few times. A reset then
// wipes only the kept pictures of leaves, which no one sees until the plant is painted again.
await withPage(390, 750, async page => {
  await click(page, `[aria-label="Bud 2"]`)
  const before = await pictures(page)
  await click(page, `[aria-label="Bud 1"]`)
  await pictures(page)
  await page.run(`for (const canvas of document.querySelectorAll("canvas")) {
    for (let i = 0; i < 6; i++) canvas.getContext("2d").getImageData(0, 0, 1, 1)
  }`)

  await resetGraphics(page)
  await click(page, `[aria-label="Bud 2"]`)
  await expectPictures(page, before)
})
