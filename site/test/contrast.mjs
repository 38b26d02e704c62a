#!/usr/bin/env node
// Compares pictures of the page in forced colors, as a high-contrast theme has.
import assert from "node:assert/strict"
import { test } from "node:test"
import { withBrowser } from "./support/chromium.mjs"
import { keys } from "./support/game.mjs"

// WCAG asks this much of anything that isn't text.
const contrasts = (a, b) => (Math.max(a, b) + .05) / (Math.min(a, b) + .05) >= 3

// The share of the pixels in which two pictures contrast.
const difference = (a, b) => a.filter((light, i) => contrasts(light, b[i])).length / a.length

// The share of a picture that stands out from its corner.
const ink = picture => difference(picture, picture.map(() => picture[0]))

// Two numbers differ in under a twentieth of their marks.
function expectAllDiffer(pictures, what) {
  pictures.forEach((a, i) => pictures.slice(0, i).forEach((b, j) =>
    assert(difference(a, b) > .08, `${what}: looks ${j + 1} and ${i + 1} are alike`)))
}

// Takes the pointer and the focus off every control.
const lookAway = tab => tab.clickAt({ x: 2, y: 2 })

function inForcedColors(title, steps) {
  for (const theme of ["light", "dark"]) {
    test(`${title} (${theme})`, () => withBrowser({}, async openTab => {
      const tab = await openTab()
      await tab.send("Emulation.setEmulatedMedia", { features: [
        { name: "forced-colors", value: "active" },
        { name: "prefers-color-scheme", value: theme },
        { name: "prefers-reduced-motion", value: "reduce" },
      ] })
      await steps(tab)
    }))
  }
}

inForcedColors("unsolved, solved with hints and gold differ", async tab => {
  await tab.visit("/?maze=1")
  await tab.click("Hint")
  await keys(tab, "wneeenww")
  await tab.visit("/?maze=2")
  await keys(tab, "eenwnnws")
  await tab.visit("/?maze=12")
  const marks = []
  for (const number of [1, 2, 3]) marks.push(await tab.picture(`nav [href="?maze=${number}"]`))
  expectAllDiffer(marks, "the first three chambers")
})

inForcedColors("the slider shows the cord", async tab => {
  await tab.visit("/?maze=12")
  await keys(tab, "eeee")
  assert.deepEqual(await tab.texts("#step"), ["Step 4"])
  assert(ink(await tab.picture(".laid:not(.to-come)")) > .3, "the cord can't be seen")
})

inForcedColors("Sound shows both on and off, and the two differ", async tab => {
  await tab.visit("/?maze=12")
  const looks = []
  for (const state of ["off", "on"]) {
    await tab.click("Sound")
    await lookAway(tab)
    looks.push(await tab.picture("[aria-label=Sound]"))
    assert(ink(await tab.picture("[aria-label=Sound] svg")) > .05, `Sound can't be seen when it's ${state}`)
  }

  expectAllDiffer(looks, "Sound")
})

inForcedColors("the chosen tool stands out", async tab => {
  await tab.visit("/?workshop")
  await tab.click("Gates")
  await lookAway(tab)
  const inks = []
  for (const place of [1, 2, 3]) inks.push(ink(await tab.picture(`.buttons > :nth-child(${place})`)))
  assert(inks[1] > 2 * Math.max(inks[0], inks[2]), "Gates looks like Walls or Entrance")
})
