#!/usr/bin/env node
// Measures the page with the browser's default font set larger.
import assert from "node:assert/strict"
import { test } from "node:test"
import { withBrowser } from "./support/chromium.mjs"
import {
  betweenC3AndC4, clickOnBench, drawing, expectVerdict, postOfC3, severalWays,
} from "./support/game.mjs"
import { drawLength, expectUsable, screens, unreachableControls } from "./support/layout.mjs"

for (const [font, width, height] of [
  [24, 1000, 700], [24, 1000, 900], [32, 1024, 768], [32, 1280, 720], [24, 1024, 1024],
]) {
  test(`the workshop can be used at ${width} by ${height} with a font of ${font} px`, () =>
    withBrowser({ font }, async openTab => {
      const tab = await openTab()
      await tab.resize(width, height)
      await tab.visit("/?workshop")
      assert.equal(await tab.run(() => getComputedStyle(document.documentElement).fontSize), `${font}px`)
      assert.deepEqual(await tab.run(unreachableControls), [])

      await clickOnBench(tab, betweenC3AndC4)
      await expectVerdict(tab, severalWays)
      await tab.click("Gates")
      await clickOnBench(tab, postOfC3)
      assert.equal((await tab.texts("form select")).length, 3)
      assert.deepEqual(await tab.run(unreachableControls), [])
      await tab.click("Hang gate")
      assert.deepEqual(await tab.texts("form button"), ["Change gate", "Remove gate"])
    }))
}

for (const font of [16, 18, 20, 24, 27, 32]) {
  test(`with a font of ${font} px, every control can be clicked in any window`, () =>
    withBrowser({ font }, async openTab => {
      const [tab, draw] = [await openTab(), drawing(font)]
      for (const [screen, show] of Object.entries(screens)) {
        await tab.resize(3000, 2000)
        await show(tab)
        const drawn = Array.from({ length: 25 }, () => [drawLength(draw, font, 2000), drawLength(draw, font, 1200)])
        for (const [width, height] of [...drawn, [320, 568], [568, 320]]) {
          await tab.resize(width, height)
          await expectUsable(tab, `${screen} at ${width} by ${height}`)
        }
      }
    }))
}
