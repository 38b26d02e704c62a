// What the layout's scripts measure, and on which screens.
import assert from "node:assert/strict"
import { clickOnBench, expectVerdict, keys, oneWay, postOfC3, waitForMaze } from "./game.mjs"

// Runs in the page. Each control has to scroll wholly into view, with nothing on top of it.
export function unreachableControls() {
  const root = document.querySelector("dialog[open]") ?? document
  return [...root.querySelectorAll("a, button, input, select, textarea")].filter(control => {
    control.scrollIntoView({ block: "center", behavior: "instant" })
    const { x, y, width, height } = control.getBoundingClientRect()
    return [[.5, .5], [.1, .5], [.9, .5], [.5, .1], [.5, .9]].some(([across, down]) =>
      !control.contains(document.elementFromPoint(x + across * width, y + down * height)))
  }).map(control => control.ariaLabel ?? control.textContent)
}

// Runs in the page.
function overlaps() {
  const parts = [...document.querySelectorAll(`.table, h1, nav a, .settings > *,
    main :is(h2, h3, p:not(.sr-only), dt, dd, .name, .track, .lane, a, button, label input, select)`)]
  const name = part => part.textContent || part.className
  return parts.flatMap((part, i) => parts.slice(0, i).filter(other => {
    const [a, b] = [part.getBoundingClientRect(), other.getBoundingClientRect()]
    return a.left < b.right && b.left < a.right && a.top < b.bottom && b.top < a.bottom
  }).map(other => `${name(part)} and ${name(other)}`))
}

// Runs in the page.
function overflows() {
  return [...document.querySelectorAll("html, dialog, button, .button")]
    .filter(part => part.scrollWidth > part.clientWidth)
    .map(part => `${part.localName} ${part.innerText.slice(0, 20)}`)
}

export async function expectUsable(tab, where) {
  const faults = []
  for (const top of [0, 10_000]) {
    await tab.run(it => scrollTo({ top: it, behavior: "instant" }), top)
    faults.push(...await tab.run(overlaps))
  }

  faults.push(...await tab.run(overflows), ...await tab.run(unreachableControls))
  assert.deepEqual(faults, [], `${where}: ${faults.join("; ")}`)
}

// Each screen, with the most that it can hold. Each goes on from the one before.
export const screensWithBoard = {
  "chamber 12": tab => tab.visit("/?maze=12"),
  "a won made maze": async tab => {
    await tab.click("Workshop")
    await tab.run(() => document.querySelector("[aria-label=Title]").focus())
    await tab.send("Input.insertText", { text: "W".repeat(40) })
    await expectVerdict(tab, oneWay)
    await tab.click("Play")
    await waitForMaze(tab)
    await keys(tab, "nn")
    assert.deepEqual(await tab.texts("h2, .copy"), ["W".repeat(40), "Edit a copy"])
  },
  "a won chamber": async tab => {
    await tab.visit("/?maze=2")
    await keys(tab, "eenwnnws")
  },
  "the workshop": async tab => {
    await tab.click("Edit a copy")
    await tab.click("Gates")
    await clickOnBench(tab, postOfC3)
    assert.equal((await tab.texts("form, .shelf a")).length, 2)
  },
}

export const screens = {
  ...screensWithBoard,
  "How to play": tab => tab.click("How to play"),
  "a refused link": async tab => {
    await tab.visit("/?made=x")
    await waitForMaze(tab)
  },
}

// Faults gather where one layout gives way to another, so half of the lengths are at such an edge.
export function drawLength(draw, font, most) {
  const edges = [320, 450, 500, 568, 960, ...[24, 25, 28.125, 42, 56, 60].map(rem => rem * font)]
  return draw(0, 1) ? draw(320, most) : Math.floor(edges[draw(0, edges.length - 1)]) + draw(0, 1)
}
