#!/usr/bin/env node
// Compares pictures of the page in forced colors, as a high-contrast theme has.
import assert from "node:assert/strict"
import { test } from "node:test"
import { withBrowser } from "./support/chromium.mjs"
import { expectVerdict, keys, oneWay, waitForMaze } from "./support/game.mjs"

// WCAG asks this much of anything that isn't text.
const contrasts = (a, b) => (Math.max(a, b) + .05) / (Math.min(a, b) + .05) >= 3

// The share of the pixels in which two pictures contrast.
const difference = (a, b) => a.filter((light, i) => contrasts(light, b[i])).length / a.length

// The share of a picture that stands out from its corner.
const ink = picture => difference(picture, picture.map(() => picture[0]))

// Two numbers differ in under a twentieth of their marks.
function expectAllDiffer(pictures, what) {
  pictures.forEach((a, i) => pictures.slice(0, i).forEach((b, j) =>
    assert(difference(a, b) > .08, `${what}: looks ${j + 1} and ${i + 1} are alike`)))
}

// Takes the pointer and the focus off every control.
const lookAway = tab => tab.clickAt({ x: 2, y: 2 })

function inForcedColors(title, steps) {
  for (const theme of ["light", "dark"]) {
    test(`${title} (${theme})`, () => withBrowser({}, async openTab => {
      const tab = await openTab()
      await tab.send("Emulation.setEmulatedMedia", { features: [
        { name: "forced-colors", value: "active" },
        { name: "prefers-color-scheme", value: theme },
        { name: "prefers-reduced-motion", value: "reduce" },
      ] })
      await steps(tab)
    }))
  }
}

inForcedColors("unsolved, solved with hints and gold differ", async tab => {
  await tab.visit("/?maze=1")
  await tab.click("Hint")
  await keys(tab, "wneeenww")
  await tab.visit("/?maze=2")
  await keys(tab, "eenwnnws")
  await tab.visit("/?maze=12")
  const marks = []
  for (const number of [1, 2, 3]) marks.push(await tab.picture(`nav [href="?maze=${number}"]`))
  expectAllDiffer(marks, "the first three chambers")
})

inForcedColors("the slider shows the cord", async tab => {
  await tab.visit("/?maze=12")
  await keys(tab, "eeee")
  assert.deepEqual(await tab.texts("#step"), ["Step 4"])
  assert(ink(await tab.picture(".laid:not(.to-come)")) > .3, "the cord can't be seen")
})

inForcedColors("Sound shows both on and off, and the two differ", async tab => {
  await tab.visit("/?maze=12")
  const looks = []
  for (const state of ["off", "on"]) {
    await tab.click("Sound")
    await lookAway(tab)
    looks.push(await tab.picture("[aria-label=Sound]"))
    assert(ink(await tab.picture("[aria-label=Sound] svg")) > .05, `Sound can't be seen when it's ${state}`)
  }

  expectAllDiffer(looks, "Sound")
})

inForcedColors("the chosen tool stands out", async tab => {
  await tab.visit("/?workshop")
  await tab.click("Gates")
  await lookAway(tab)
  const inks = []
  for (const place of [1, 2, 3]) inks.push(ink(await tab.picture(`.buttons > :nth-child(${place})`)))
  assert(inks[1] > 2 * Math.max(inks[0], inks[2]), "Gates looks like Walls or Entrance")
})

// Calls `check` with a selector for each part that matches, in a game and then in the workshop.
// Parts that have the same tag and classes, in the same kind of parent, count as one.
async function forEachPart(tab, selector, check) {
  const checkAll = async () => {
    await lookAway(tab)
    const names = await tab.run(wanted => [...document.querySelectorAll(wanted)]
      .filter(part => part.getBoundingClientRect().height > 1 && !part.closest(".table"))
      .map(part => part.dataset.part = [part.parentNode, part]
        .map(it => [it.localName, ...it.classList].join(".")).join(" ")), selector)
    assert(names.length > 0)
    for (const name of new Set(names)) await check(`[data-part="${name}"]`)
  }

  await tab.visit("/?maze=12")
  await keys(tab, "eeeennn")
  await checkAll()

  await tab.click("Workshop")
  await expectVerdict(tab, oneWay)
  await tab.click("Play")
  await waitForMaze(tab)
  await keys(tab, "nn")
  await tab.click("Workshop")
  await expectVerdict(tab, oneWay)
  await checkAll()
}

inForcedColors("every word, icon and bar stands out from what's behind it", tab =>
  forEachPart(tab, ".page :is(svg, :not(:has(*))):not(svg *, :disabled, :disabled *, .to-come)", async part => {
    const setOpacity = opacity => tab.run((it, to) => { document.querySelector(it).style.opacity = to }, part, opacity)
    const shown = await tab.picture(part)
    await setOpacity("0")
    const hidden = await tab.picture(part)
    await setOpacity("")
    const ground = hidden.toSorted((a, b) => a - b)[hidden.length >> 1]
    const standsOut = shown.filter((light, i) => contrasts(light, hidden[i]) && contrasts(light, ground))
    assert(standsOut.length >= 10, `${part} can't be seen`)
  }))

// Gives a part each set of attributes in turn.
async function expectStatesDiffer(tab, part, states) {
  const looks = []
  for (const state of states) {
    await tab.run((it, { classes = {}, ...properties }) => {
      const element = Object.assign(document.querySelector(it), properties)
      for (const name in classes) element.classList.toggle(name, classes[name])
    }, part, state)
    looks.push(await tab.picture(part))
  }

  expectAllDiffer(looks, part)
}

inForcedColors("every button that can be on looks different when it's off", tab =>
  forEachPart(tab, "[aria-pressed]", part =>
    expectStatesDiffer(tab, part, [{ ariaPressed: "true" }, { ariaPressed: "false" }])))

inForcedColors("every medal tells its three states apart, whether or not its maze is open", tab =>
  forEachPart(tab, ".medal", part => expectStatesDiffer(tab, part, ["page", null].flatMap(ariaCurrent => [
    { ariaCurrent, classes: { solved: true, unaided: true } },
    { ariaCurrent, classes: { solved: true, unaided: false } },
    { ariaCurrent, classes: { solved: false, unaided: false } },
  ]))))
