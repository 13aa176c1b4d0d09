#!/usr/bin/env node
// Ends Chromium's GPU process, which wipes every canvas as a driver's reset does.
import assert from "node:assert/strict"
import { withTab } from "./chromium.mjs"

const gpu = [
  "--use-gl=angle", "--use-angle=swiftshader", "--enable-unsafe-swiftshader",
  "--ignore-gpu-blocklist", "--enable-gpu-rasterization", "--disable-gpu-process-crash-limit",
]

// The words, and the canvases that are blank or have changed since the last look.
function look() {
  const canvases = [...document.querySelectorAll("canvas")]
  const changed = canvases.filter(canvas => {
    // Reading a canvas directly would take it off the GPU.
    const { width, height, lastPixels } = canvas
    const pen = new OffscreenCanvas(width, height).getContext("2d", { willReadFrequently: true })
    pen.drawImage(canvas, 0, 0)
    const pixels = canvas.lastPixels = pen.getImageData(0, 0, width, height).data

    // Two paintings of the same sea differ by up to 16 in a few dozen pixels, even with no reset.
    return pixels.every(it => it === 0) || lastPixels?.some((it, at) => Math.abs(it - pixels[at]) > 32)
  })

  return { words: document.body.innerText, changed: changed.map(it => it.outerHTML) }
}

// It waits until the browser has given back every canvas that it took, and has one frame.
async function reset(tab) {
  await tab.run(() => {
    window.recovery = Promise.all([...document.querySelectorAll("canvas")].map(canvas => {
      return new Promise(resolve => canvas.addEventListener("contextrestored", resolve))
    }))
  })

  await tab.command("Browser.crashGpuProcess")
  await tab.run(async () => {
    const timeout = new Promise((_, reject) => setTimeout(reject, 60_000, new Error("no reset")))
    await Promise.race([recovery, timeout])
    await new Promise(resolve => setTimeout(resolve, 500))
    await play(0)
  })
}

async function expectToSurvive(tab, scene) {
  const { words } = await tab.run(look)
  await reset(tab)
  assert.deepEqual(await tab.run(look), { words, changed: [] }, `${scene} isn't as it was`)
}

async function isMoving(tab) {
  await tab.run(() => play(0.25))
  return (await tab.run(look)).changed.length > 0
}

const click = (tab, selector) => tab.run(it => (document.querySelector(it).click(), play(0)), selector)

await withTab(gpu, async tab => {
  await tab.send("Emulation.setDeviceMetricsOverride", { width: 480, height: 480, deviceScaleFactor: 1, mobile: false })
  await tab.visit("/")
  await tab.run(() => play(1))
  await expectToSurvive(tab, "the opening, with its title, portrait and invitation,")
  assert(await isMoving(tab))

  await click(tab, ".pause")
  await expectToSurvive(tab, "the paused show")
  assert(!await isMoving(tab))

  await tab.run(() => (press("4"), play(2)))
  await click(tab, ".programme-button")
  assert.match((await tab.run(look)).words, /Untouched by human hand[^]*The Programme/i)
  await expectToSurvive(tab, "the Programme, over a bill,")
  assert(!await isMoving(tab))
})
