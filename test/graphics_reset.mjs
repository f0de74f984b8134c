#!/usr/bin/env node
// A page test can't wipe a canvas as the browser does, so this crashes a real graphics process.
import assert from "node:assert/strict"
import { existsSync, readFileSync, rmSync } from "node:fs"
import { join } from "node:path"
import { setTimeout as sleep } from "node:timers/promises"
import { withPage } from "./support/chromium.mjs"

async function until(what, condition) {
  const deadline = Date.now() + 40_000
  while (!(await condition())) {
    assert(Date.now() < deadline, `It never happened that ${what}.`)
    await sleep(200)
  }
}

async function click(page, selector) {
  const element = `document.querySelector('${selector}')`
  await until(`${selector} showed`, () => page.run(`${element} !== null`))
  await page.run(`${element}.click()`)
}

// The pixels of every canvas that shows, read once the frames that were due have been painted.
async function pictures(page) {
  await page.send("Runtime.evaluate", {
    expression: "(async () => { for (let i = 0; i < 20; i++) await new Promise(requestAnimationFrame) })()",
    awaitPromise: true,
  })
  return page.run(`[...document.querySelectorAll("canvas")]
    .filter(canvas => canvas.clientWidth > 0)
    .map(canvas => canvas.toDataURL())
    .join(" ")`)
}

async function expectPictures(page, expected) {
  await until("the pictures were as before", async () => (await pictures(page)) === expected)
}

async function photo(page) {
  const file = join(page.downloads, "Alba.png")
  await click(page, ".photo")
  await until("the photo was saved", () => existsSync(file))
  const bytes = readFileSync(file)
  rmSync(file)
  return bytes
}

// It returns once the browser has wiped the canvases.
async function resetGraphics(page) {
  await page.run(`
    window.isLost = false
    document.addEventListener("contextlost", () => { isLost = true }, true)
  `)
  await page.toBrowser("Browser.crashGpuProcess")
  await until("the canvases were lost", () => page.run("isLost"))
}

const saved = page => page.run("localStorage.garden")

// A first visit's pictures come back with no press, and the cut can still be taken back.
await withPage(1366, 800, async page => {
  await click(page, `[aria-label="Bud 3"]`)
  const uncut = (await pictures(page)).split(" ")[0]
  await page.send("Input.dispatchKeyEvent", { type: "keyDown", key: "c" })
  const before = { pictures: await pictures(page), photo: await photo(page), saved: await saved(page) }
  assert.equal(JSON.parse(before.saved).shelf.length, 1)

  await resetGraphics(page)
  await expectPictures(page, before.pictures)
  assert((await photo(page)).equals(before.photo), "The photo isn't as it was.")
  assert.equal(await saved(page), before.saved)

  await click(page, ".take-back")
  assert((await pictures(page)).split(" ")[0] === uncut, "Alba isn't painted as before the cut.")
})

// Every kind of picture comes back after each reset, even one that's begun while the browser can't
// draw. Only a phone has the lens on its bench.
await withPage(390, 750, async page => {
  await click(page, ".grow")
  await until("the album had a leaf", () => page.run(`document.querySelector(".album .portrait") !== null`))
  await click(page, ".adopt")
  await click(page, ".cut")
  await click(page, `[aria-label="Put Alba on the bench"]`)
  const withAlba = await pictures(page)
  await click(page, `[aria-label="Put Pip on the bench"]`)
  const withPip = await pictures(page)

  await resetGraphics(page)
  await click(page, `[aria-label="Put Alba on the bench"]`)
  await expectPictures(page, withAlba)
  await resetGraphics(page)
  await expectPictures(page, withAlba)
  await click(page, `[aria-label="Put Pip on the bench"]`)
  await expectPictures(page, withPip)
})
