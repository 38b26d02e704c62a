#!/usr/bin/env node
// Measures the page with a desktop's scroll bars, and with the browser's font set larger.
import assert from "node:assert/strict"
import { test } from "node:test"
import { withBrowser } from "./support/chromium.mjs"
import {
  betweenC3AndC4, clickOnBench, drawing, expectVerdict, keys, oneWay, postOfC3, severalWays,
  waitForMaze,
} from "./support/game.mjs"

// Runs in the page. Each control has to scroll wholly into view, with nothing on top of it.
function unreachableControls() {
  const root = document.querySelector("dialog[open]") ?? document
  return [...root.querySelectorAll("a, button, input, select, textarea")].filter(control => {
    control.scrollIntoView({ block: "center", behavior: "instant" })
    const { x, y, width, height } = control.getBoundingClientRect()
    return [[.5, .5], [.1, .5], [.9, .5], [.5, .1], [.5, .9]].some(([across, down]) =>
      !control.contains(document.elementFromPoint(x + across * width, y + down * height)))
  }).map(control => control.ariaLabel ?? control.textContent)
}

for (const [font, width, height] of [
  [24, 1000, 700], [24, 1000, 900], [32, 1024, 768], [32, 1280, 720], [24, 1024, 1024],
]) {
  test(`the workshop can be used at ${width} by ${height} with a font of ${font} px`, () =>
    withBrowser({ font }, async openTab => {
      const tab = await openTab()
      await tab.resize(width, height)
      await tab.visit("/?workshop")
      assert.equal(await tab.run(() => getComputedStyle(document.documentElement).fontSize), `${font}px`)
      assert.deepEqual(await tab.run(unreachableControls), [])

      await clickOnBench(tab, betweenC3AndC4)
      await expectVerdict(tab, severalWays)
      await tab.click("Gates")
      await clickOnBench(tab, postOfC3)
      assert.equal((await tab.texts("form select")).length, 3)
      assert.deepEqual(await tab.run(unreachableControls), [])
      await tab.click("Hang gate")
      assert.deepEqual(await tab.texts("form button"), ["Change gate", "Remove gate"])
    }))
}

// Runs in the page.
function overlaps() {
  const parts = [...document.querySelectorAll(`.table, h1, nav a, .settings > *,
    main :is(h2, h3, p:not(.sr-only), dt, dd, .name, .track, .lane, a, button, label input, select)`)]
  const name = part => part.textContent || part.className
  return parts.flatMap((part, i) => parts.slice(0, i).filter(other => {
    const [a, b] = [part.getBoundingClientRect(), other.getBoundingClientRect()]
    return a.left < b.right && b.left < a.right && a.top < b.bottom && b.top < a.bottom
  }).map(other => `${name(part)} and ${name(other)}`))
}

// Runs in the page.
function overflows() {
  return [...document.querySelectorAll("html, dialog, button, .button")]
    .filter(part => part.scrollWidth > part.clientWidth)
    .map(part => `${part.localName} ${part.innerText.slice(0, 20)}`)
}

async function expectUsable(tab, where) {
  const faults = []
  for (const top of [0, 10_000]) {
    await tab.run(it => scrollTo({ top: it, behavior: "instant" }), top)
    faults.push(...await tab.run(overlaps))
  }

  faults.push(...await tab.run(overflows), ...await tab.run(unreachableControls))
  assert.deepEqual(faults, [], `${where}: ${faults.join("; ")}`)
}

async function expectBoardInView(tab, least, where) {
  const { top, left, width, right, bottom, edge, foot } = await tab.run(() => ({
    ...document.querySelector("#board, #bench").getBoundingClientRect().toJSON(),
    edge: document.documentElement.clientWidth,
    foot: document.documentElement.clientHeight,
  }))
  assert(width >= least, `${where}: the board is ${width} px across`)
  assert(top >= 0 && left >= 0 && right <= edge && bottom <= foot, `${where}: the board is cut off`)
}

for (const address of ["/?maze=12", "/?workshop"]) {
  test(`${address} opens with all of its board in view in a middling window`, () =>
    withBrowser({}, async openTab => {
      const tab = await openTab()
      for (const [width, height, least = 300] of [
        [683, 650], [673, 600], [800, 600], [640, 480], [568, 451], [960, 460], [1000, 400],
        [568, 320, 304], [1280, 720, 608],
      ]) {
        await tab.resize(width, height)
        await tab.visit(address)
        await expectBoardInView(tab, least, `${width} by ${height}`)
        await expectUsable(tab, `${width} by ${height}`)
      }
    }))
}

// Each screen, with the most that it can hold. Each goes on from the one before.
const screensWithBoard = {
  "chamber 12": tab => tab.visit("/?maze=12"),
  "a won made maze": async tab => {
    await tab.click("Workshop")
    await tab.run(() => document.querySelector("[aria-label=Title]").focus())
    await tab.send("Input.insertText", { text: "W".repeat(40) })
    await expectVerdict(tab, oneWay)
    await tab.click("Play")
    await waitForMaze(tab)
    await keys(tab, "nn")
    assert.deepEqual(await tab.texts("h2, .copy"), ["W".repeat(40), "Edit a copy"])
  },
  "a won chamber": async tab => {
    await tab.visit("/?maze=2")
    await keys(tab, "eenwnnws")
  },
  "the workshop": async tab => {
    await tab.click("Edit a copy")
    await tab.click("Gates")
    await clickOnBench(tab, postOfC3)
    assert.equal((await tab.texts("form, .shelf a")).length, 2)
  },
}

const screens = {
  ...screensWithBoard,
  "How to play": tab => tab.click("How to play"),
  "a refused link": async tab => {
    await tab.visit("/?made=x")
    await waitForMaze(tab)
  },
}

// Faults gather where one layout gives way to another, so half of the lengths are at such an edge.
function drawLength(draw, font, most) {
  const edges = [320, 450, 500, 568, 960, ...[24, 25, 28.125, 42, 56, 60].map(rem => rem * font)]
  return draw(0, 1) ? draw(320, most) : Math.floor(edges[draw(0, edges.length - 1)]) + draw(0, 1)
}

for (const font of [16, 18, 20, 24, 27, 32]) {
  test(`with a font of ${font} px, every control can be clicked in any window`, () =>
    withBrowser({ font }, async openTab => {
      const [tab, draw] = [await openTab(), drawing(font)]
      for (const [screen, show] of Object.entries(screens)) {
        await tab.resize(3000, 2000)
        await show(tab)
        const drawn = Array.from({ length: 25 }, () => [drawLength(draw, font, 2000), drawLength(draw, font, 1200)])
        for (const [width, height] of [...drawn, [320, 568], [568, 320]]) {
          await tab.resize(width, height)
          await expectUsable(tab, `${screen} at ${width} by ${height}`)
        }
      }
    }))
}

test("in any window that's wider than it's high, the whole board is in view at 300 px or more", () =>
  withBrowser({}, async openTab => {
    const [tab, draw] = [await openTab(), drawing(1)]
    for (const [screen, show] of Object.entries(screensWithBoard)) {
      await show(tab)
      const windows = [[568, 320], [568, 567], [3000, 320], [3000, 2000]]
      while (windows.length < 80) {
        const [width, height] = [drawLength(draw, 16, 1400), drawLength(draw, 16, 900)]
        if (width >= 568 && width > height) windows.push([width, height])
      }

      for (const [width, height] of windows) {
        await tab.resize(width, height)
        await tab.run(() => scrollTo({ top: 0, behavior: "instant" }))
        await expectBoardInView(tab, 300, `${screen} at ${width} by ${height}`)
        await expectUsable(tab, `${screen} at ${width} by ${height}`)
      }
    }
  }))
