#!/usr/bin/env node
// Reads the mouse's cursor over the picture, since test_tabs can't read a style.
import assert from "node:assert/strict"
import { withTab } from "./chromium.mjs"

// These are in the window's pixels.
const island = { x: 198, y: 244 }, openWater = { x: 213, y: 613 }

await withTab([], async tab => {
  async function cursorAfter(type, place) {
    const button = type === "mouseMoved" ? "none" : "left"
    await tab.send("Input.dispatchMouseEvent", { type, button, ...place })
    await tab.run(() => play(0))
    return tab.run(() => getComputedStyle(document.querySelector(".sea")).cursor)
  }

  await tab.visit("/")
  await tab.run(() => play(1))
  assert.equal(await cursorAfter("mouseMoved", openWater), "pointer", "over open water")
  assert.equal(await cursorAfter("mouseMoved", island), "grab", "over the island")
  assert.equal(await cursorAfter("mousePressed", island), "grabbing", "holding the island")
  assert.equal(await cursorAfter("mouseReleased", island), "grab", "after letting it go")

  await tab.run(() => play(29))
  assert.match(await tab.run(() => document.querySelector(".navigator p").innerText), /^Landfall!/)
  assert.equal(await cursorAfter("mouseMoved", island), "pointer", "over the island, at the beach")
})
