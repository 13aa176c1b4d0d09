#!/usr/bin/env node
// Measures the words under the picture with larger type, which is a setting of the browser's.
import assert from "node:assert/strict"
import { readFileSync } from "node:fs"
import { withTab } from "./chromium.mjs"

const islands = ["mount_matinee", "good_dog_atoll", "breakfast_bay", "hush_rock", "plunge_point", "big_top"]

// The page is opened in a frame, which is much quicker to resize than a window.
async function openAt(won) {
  localStorage.clear()
  for (const island of won) localStorage.setItem(`pennant/${island}`, "found")
  const frame = Object.assign(document.createElement("iframe"), { src: "/", width: 320, height: 568 })
  document.body.replaceChildren(frame)
  await new Promise(resolve => frame.onload = resolve)
  await frames[0].play(1)
}

// The keys are pressed each second.
async function playUntil(keys, words) {
  for (let second = 0; !frames[0].document.querySelector("footer").innerText.includes(words); second++) {
    if (second > 90) throw new Error(`the page never says "${words}"`)
    frames[0].press(keys)
    await frames[0].play(1)
  }
}

// What's wrong in a window of each size, and how large the picture and the words are there.
function measure(sizes) {
  const frame = document.querySelector("iframe"), page = frame.contentDocument, root = page.documentElement
  const shown = selector => [...page.querySelectorAll(selector)].filter(it => it.checkVisibility({ visibilityProperty: true }))
  const box = element => element.getBoundingClientRect()
  const overlap = (a, b) => a.left < b.right && b.left < a.right && a.top < b.bottom && b.top < a.bottom
  const holds = (a, b) => a.left <= b.left && b.right <= a.right && a.top <= b.top && b.bottom <= a.bottom
  const results = sizes.map(([width, height]) => {
    Object.assign(frame, { width, height })
    const faults = [], buttons = shown("footer button:not(dialog *)")
    const parts = [...shown(".stage, .booking p, .navigator :is(canvas, p, progress)"), ...buttons]
    const name = element => element.innerText || element.className || element.tagName
    const whole = new DOMRect(0, 0, root.clientWidth, root.scrollHeight)
    if ([root, ...shown("dialog")].some(it => it.scrollWidth > it.clientWidth)) faults.push("it scrolls sideways")
    if (height >= 800 && root.scrollHeight > height) faults.push("a tall window scrolls")
    if (buttons.length !== 7 || shown(".booking p, .navigator p, progress").length !== 4) faults.push("something is missing")
    for (const part of parts) {
      if (!holds(whole, box(part))) faults.push(`${name(part)} is off the page`)
      if (part.tagName === "P" && part.scrollWidth > part.clientWidth) faults.push(`${name(part)} is cut off`)
      for (const other of parts.slice(parts.indexOf(part) + 1)) {
        if (overlap(box(part), box(other))) faults.push(`${name(part)} overlaps ${name(other)}`)
      }
    }

    for (const button of buttons) {
      if ([...button.children].some(it => it.checkVisibility() && !holds(box(button), box(it)))) faults.push(`${name(button)} is cut off`)
      if (buttons.filter(it => box(it).top === box(button).top).length === 1) faults.push(`${name(button)} is alone`)
    }

    const picture = box(page.querySelector(".sea"))
    if (picture.height < 150) faults.push("the picture is too short")
    const words = shown(".booking p, .navigator p, footer button b")
    const type = words.map(it => parseFloat(frames[0].getComputedStyle(it).fontSize))
    return { faults, picture: [picture.width, picture.height], type }
  })

  Object.assign(frame, { width: 320, height: 568 })
  return results
}

const typeSizes = [16, 17, 18, 19, 20, 21, 22, 23, 24]

// Each side of every width at which the styles change, and others between, both short and tall.
const edges = JSON.parse(readFileSync(new URL("width-edges.json", import.meta.url)))
const widths = [...edges.map(([width]) => width), 1920]
for (let width = 320; width < 1600; width += Math.floor(width / 16)) widths.push(width)
const windows = widths.flatMap(it => [[it, 320], [it, 800]])

// Each size of type gets a different share of those. slow/larger-type.sh gives each them all.
const shares = Number(process.argv[2] ?? typeSizes.length)

function sizesFor(type) {
  return [[1280, 800], [320, 568], [568, 320], ...windows.filter((_, at) => (at + type) % shares === 0)]
}

await withTab([], async tab => {
  async function measureAt(type, sizes) {
    await tab.send("Page.setFontSizes", { fontSizes: { standard: type } })
    return tab.run(measure, sizes)
  }

  const first = new Map(), usual = new Map()

  async function expectLegible(scene) {
    for (const type of typeSizes) {
      const sizes = sizesFor(type), results = await measureAt(type, sizes)
      if (!first.has(type)) {
        first.set(type, results)
        usual.set(type, await measureAt(16, sizes))
      }

      for (const [index, result] of results.entries()) {
        const where = `${scene}, with type of ${type} in a window of ${sizes[index].join(" by ")}`
        const least = usual.get(type)[index].type.map(it => it * type / 16 - 0.01)
        assert.deepEqual(result.faults, [], where)
        assert.deepEqual(result.picture, first.get(type)[index].picture, `the picture changed ${where}`)
        assert(least.every((it, at) => result.type[at] >= it), `the words are small ${where}`)
      }
    }
  }

  await tab.visit("/blank")
  for (const [won, island] of islands.entries()) {
    await tab.run(openAt, islands.slice(0, won))
    await expectLegible(`as the page opens at ${island}`)
    await tab.run(playUntil, "1234", island === "hush_rock" ? "uproar" : "spoiled")
    await expectLegible(`in a storm at ${island}`)
  }

  for (const words of ["13 of 13 acts", "points", "Landfall"]) {
    await tab.run(playUntil, words === "13 of 13 acts" ? "1234" : "", words)
    await expectLegible(`when the page says "${words}"`)
  }

  await tab.run(() => (frames[0].document.querySelector(".programme-button").click(), frames[0].play(0)))
  await expectLegible("with the Programme open")
})
