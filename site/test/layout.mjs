#!/usr/bin/env node
// Measures the page with a desktop's scroll bars, and with the browser's font set larger.
import assert from "node:assert/strict"
import { test } from "node:test"
import { withBrowser } from "./support/chromium.mjs"
import {
  betweenC3AndC4, clickOnBench, expectVerdict, postOfC3, severalWays,
} from "./support/game.mjs"

// Runs in the page. Each control has to scroll wholly into view, with nothing on top of it.
function unreachableControls() {
  const root = document.querySelector("dialog[open]") ?? document
  return [...root.querySelectorAll("a, button, input, select, textarea")].filter(control => {
    control.scrollIntoView({ block: "center", behavior: "instant" })
    const { x, y, width, height } = control.getBoundingClientRect()
    return [[.5, .5], [.1, .5], [.9, .5], [.5, .1], [.5, .9]].some(([across, down]) =>
      !control.contains(document.elementFromPoint(x + across * width, y + down * height)))
  }).map(control => control.ariaLabel ?? control.textContent)
}

for (const [font, width, height] of [
  [24, 1000, 700], [24, 1000, 900], [32, 1024, 768], [32, 1280, 720], [24, 1024, 1024],
]) {
  test(`the workshop can be used at ${width} by ${height} with a font of ${font} px`, () =>
    withBrowser({ font }, async openTab => {
      const tab = await openTab()
      await tab.resize(width, height)
      await tab.visit("/?workshop")
      assert.equal(await tab.run(() => getComputedStyle(document.documentElement).fontSize), `${font}px`)
      assert.deepEqual(await tab.run(unreachableControls), [])

      await clickOnBench(tab, betweenC3AndC4)
      await expectVerdict(tab, severalWays)
      await tab.click("Gates")
      await clickOnBench(tab, postOfC3)
      assert.equal((await tab.texts("form select")).length, 3)
      assert.deepEqual(await tab.run(unreachableControls), [])
      await tab.click("Hang gate")
      assert.deepEqual(await tab.texts("form button"), ["Change gate", "Remove gate"])
    }))
}
