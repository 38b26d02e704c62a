#!/usr/bin/env node
// Measures the board in windows that have a desktop's scroll bars.
import assert from "node:assert/strict"
import { test } from "node:test"
import { withBrowser } from "./support/chromium.mjs"
import { drawing } from "./support/game.mjs"
import { drawLength, expectUsable, screensWithBoard } from "./support/layout.mjs"

async function expectBoardInView(tab, least, where) {
  const { top, left, width, right, bottom, edge, foot } = await tab.run(() => ({
    ...document.querySelector("#board, #bench").getBoundingClientRect().toJSON(),
    edge: document.documentElement.clientWidth,
    foot: document.documentElement.clientHeight,
  }))
  assert(width >= least, `${where}: the board is ${width} px across`)
  assert(top >= 0 && left >= 0 && right <= edge && bottom <= foot, `${where}: the board is cut off`)
}

for (const address of ["/?maze=12", "/?workshop"]) {
  test(`${address} opens with all of its board in view in a middling window`, () =>
    withBrowser({}, async openTab => {
      const tab = await openTab()
      for (const [width, height, least = 300] of [
        [683, 650], [673, 600], [800, 600], [640, 480], [568, 451], [960, 460], [1000, 400],
        [568, 320, 304], [1280, 720, 608],
      ]) {
        await tab.resize(width, height)
        await tab.visit(address)
        await expectBoardInView(tab, least, `${width} by ${height}`)
        await expectUsable(tab, `${width} by ${height}`)
      }
    }))
}

test("in any window that's wider than it's high, the whole board is in view at 300 px or more", () =>
  withBrowser({}, async openTab => {
    const [tab, draw] = [await openTab(), drawing(1)]
    for (const [screen, show] of Object.entries(screensWithBoard)) {
      await show(tab)
      const windows = [[568, 320], [568, 567], [3000, 320], [3000, 2000]]
      while (windows.length < 80) {
        const [width, height] = [drawLength(draw, 16, 1400), drawLength(draw, 16, 900)]
        if (width >= 568 && width > height) windows.push([width, height])
      }

      for (const [width, height] of windows) {
        await tab.resize(width, height)
        await tab.run(() => scrollTo({ top: 0, behavior: "instant" }))
        await expectBoardInView(tab, 300, `${screen} at ${width} by ${height}`)
        await expectUsable(tab, `${screen} at ${width} by ${height}`)
      }
    }
  }))
