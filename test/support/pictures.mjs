// Steps for the scripts that reset the graphics and compare the page's pictures.
import assert from "node:assert/strict"
import { existsSync, readFileSync, rmSync } from "node:fs"
import { join } from "node:path"
import { setTimeout as sleep } from "node:timers/promises"

export async function until(what, condition) {
  const deadline = Date.now() + 40_000
  while (!(await condition())) {
    assert(Date.now() < deadline, `It never happened that ${what}.`)
    await sleep(200)
  }
}

export async function click(page, selector) {
  const element = `document.querySelector('${selector}')`
  await until(`${selector} showed`, () => page.run(`${element} !== null`))
  await page.run(`${element}.click()`)
}

// It runs in the page, and gives a PNG's average color in each square of 8 by 8 pixels.
async function squaresOf(base64) {
  const image = await createImageBitmap(new Blob([Uint8Array.from(atob(base64), c => c.charCodeAt())]))
  const { width, height } = image
  const pen = new OffscreenCanvas(width, height).getContext("2d", { willReadFrequently: true })
  pen.fillStyle = "magenta"
  pen.fillRect(0, 0, width, height)
  pen.drawImage(image, 0, 0)
  const across = Math.ceil(width / 8)
  const squares = new Float32Array(across * Math.ceil(height / 8) * 4)
  pen.getImageData(0, 0, width, height).data.forEach((value, at) => {
    const [x, y] = [(at >> 2) % width, Math.floor((at >> 2) / width)]
    squares[((y >> 3) * across + (x >> 3)) * 4 + (at & 3)] += value / 64
  })
  return Array.from(squares, Math.round)
}

// Chromium doesn't always smooth an edge the same way twice. That moves a square by a few of its
// 255 steps, and a missing leaf moves one by over 150.
export function isSame(a, b) {
  return a.length === b.length && a.every((value, at) => Math.abs(value - b[at]) <= 16)
}

// Every canvas that shows, the stage first, once the frames that were due have been painted.
export async function pictures(page) {
  await page.run("(async () => { for (let i = 0; i < 20; i++) await new Promise(requestAnimationFrame) })()")
  return page.run(`Promise.all([...document.querySelectorAll("canvas")]
    .filter(canvas => canvas.clientWidth > 0)
    .map(canvas => (${squaresOf})(canvas.toDataURL().split(",")[1])))`)
}

export async function expectPictures(page, expected) {
  await until("the pictures were as before", async () => isSame((await pictures(page)).flat(), expected.flat()))
}

export async function photo(page) {
  const file = join(page.downloads, "Alba.png")
  await click(page, ".photo")
  await until("the photo was saved", () => existsSync(file))
  const base64 = readFileSync(file, "base64")
  rmSync(file)
  return page.run(`(${squaresOf})("${base64}")`)
}

// It returns once the browser has wiped the canvases.
export async function resetGraphics(page) {
  await page.run(`
    window.isLost = false
    window.probe = document.createElement("canvas")
    probe.getContext("2d").fillRect(0, 0, 1, 1)
    probe.addEventListener("contextlost", () => { isLost = true })
  `)
  await page.toBrowser("Browser.crashGpuProcess")
  await until("the canvases were lost", () => page.run("isLost"))
}
