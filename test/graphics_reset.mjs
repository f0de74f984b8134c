#!/usr/bin/env node
// A page test can't wipe a canvas as the browser does, so this crashes a real graphics process.
import assert from "node:assert/strict"
import { existsSync, readFileSync, rmSync } from "node:fs"
import { join } from "node:path"
import { setTimeout as sleep } from "node:timers/promises"
import { withPage } from "./support/chromium.mjs"

async function until(what, condition) {
  const deadline = Date.now() + 40_000
  while (!(await condition())) {
    assert(Date.now() < deadline, `It never happened that ${what}.`)
    await sleep(200)
  }
}

async function click(page, selector) {
  const element = `document.querySelector('${selector}')`
  await until(`${selector} showed`, () => page.run(`${element} !== null`))
  await page.run(`${element}.click()`)
}

// It runs in the page, and gives a PNG's average color in each square of 8 by 8 pixels.
async function squaresOf(base64) {
  const image = await createImageBitmap(new Blob([Uint8Array.from(atob(base64), c => c.charCodeAt())]))
  const { width, height } = image
  const pen = new OffscreenCanvas(width, height).getContext("2d", { willReadFrequently: true })
  pen.fillStyle = "magenta"
  pen.fillRect(0, 0, width, height)
  pen.drawImage(image, 0, 0)
  const across = Math.ceil(width / 8)
  const squares = new Float32Array(across * Math.ceil(height / 8) * 4)
  pen.getImageData(0, 0, width, height).data.forEach((value, at) => {
    const [x, y] = [(at >> 2) % width, Math.floor((at >> 2) / width)]
    squares[((y >> 3) * across + (x >> 3)) * 4 + (at & 3)] += value / 64
  })
  return Array.from(squares, Math.round)
}

// Chromium doesn't always smooth an edge the same way twice. That moves a square by a few of its
// 255 steps, and a missing leaf moves one by over 150.
function isSame(a, b) {
  return a.length === b.length && a.every((value, at) => Math.abs(value - b[at]) <= 16)
}

// Every canvas that shows, the stage first, once the frames that were due have been painted.
async function pictures(page) {
  await page.run("(async () => { for (let i = 0; i < 20; i++) await new Promise(requestAnimationFrame) })()")
  return page.run(`Promise.all([...document.querySelectorAll("canvas")]
    .filter(canvas => canvas.clientWidth > 0)
    .map(canvas => (${squaresOf})(canvas.toDataURL().split(",")[1])))`)
}

async function expectPictures(page, expected) {
  await until("the pictures were as before", async () => isSame((await pictures(page)).flat(), expected.flat()))
}

async function photo(page) {
  const file = join(page.downloads, "Alba.png")
  await click(page, ".photo")
  await until("the photo was saved", () => existsSync(file))
  const base64 = readFileSync(file, "base64")
  rmSync(file)
  return page.run(`(${squaresOf})("${base64}")`)
}

// It returns once the browser has wiped the canvases.
async function resetGraphics(page) {
  await page.run(`
    window.isLost = false
    window.probe = document.createElement("canvas")
    probe.getContext("2d").fillRect(0, 0, 1, 1)
    probe.addEventListener("contextlost", () => { isLost = true })
  `)
  await page.toBrowser("Browser.crashGpuProcess")
  await until("the canvases were lost", () => page.run("isLost"))
}

const saved = page => page.run("localStorage.garden")

// A first visit's pictures come back with no press, and the cut can still be taken back.
await withPage(1366, 800, async page => {
  await click(page, `[aria-label="Bud 3"]`)
  const [uncut] = await pictures(page)
  await page.send("Input.dispatchKeyEvent", { type: "keyDown", key: "c" })
  const before = { pictures: await pictures(page), photo: await photo(page), saved: await saved(page) }
  assert.equal(JSON.parse(before.saved).shelf.length, 1)

  await resetGraphics(page)
  await expectPictures(page, before.pictures)
  assert(isSame(await photo(page), before.photo), "The photo isn't as it was.")
  assert.equal(await saved(page), before.saved)

  await click(page, ".take-back")
  assert(isSame((await pictures(page))[0], uncut), "Alba isn't painted as before the cut.")
})

// Every kind of picture comes back after each reset, even one that's begun while the browser can't
// draw. Only a phone has the lens on its bench.
await withPage(390, 750, async page => {
  await click(page, ".grow")
  await until("the album had a leaf", () => page.run(`document.querySelector(".album .portrait") !== null`))
  await click(page, ".adopt")
  await click(page, `[aria-label="Bud 1"]`)
  await click(page, ".cut")
  await click(page, `[aria-label="Put Alba on the bench"]`)
  const withAlba = await pictures(page)
  await click(page, `[aria-label="Put Luna on the bench"]`)
  const withLuna = await pictures(page)
  await click(page, `[aria-label="Put Alba on the bench"]`)
  await pictures(page)

  await resetGraphics(page)
  await click(page, `[aria-label="Put Luna on the bench"]`)
  await expectPictures(page, withLuna)
  await resetGraphics(page)
  await expectPictures(page, withLuna)
  await click(page, `[aria-label="Put Alba on the bench"]`)
  await expectPictures(page, withAlba)
})

// Chromium takes a canvas off the GPU once its pixels have been read a few times. A reset then
// wipes only the kept pictures of leaves, which no one sees until the plant is painted again.
await withPage(390, 750, async page => {
  await click(page, `[aria-label="Bud 2"]`)
  const before = await pictures(page)
  await click(page, `[aria-label="Bud 1"]`)
  await pictures(page)
  await page.run(`for (const canvas of document.querySelectorAll("canvas")) {
    for (let i = 0; i < 6; i++) canvas.getContext("2d").getImageData(0, 0, 1, 1)
  }`)

  await resetGraphics(page)
  await click(page, `[aria-label="Bud 2"]`)
  await expectPictures(page, before)
})
