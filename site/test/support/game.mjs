// Steps in the game and the workshop, as in src/page_helpers.tests.
import { becomes } from "./chromium.mjs"

export const betweenC3AndC4 = { x: 5, y: 6 }
export const postOfC3 = { x: 6, y: 6 }

export const oneWay = "One way through, in 2 steps."
export const severalWays = "More than one way through, in 4 steps."

export async function clickOnBench(tab, spot) {
  await tab.clickAt(await tab.run(({ x, y }) => {
    const place = () => new DOMPoint(x, y).matrixTransform(window.bench.getScreenCTM())
    scrollBy({ top: place().y - innerHeight / 2, behavior: "instant" })
    return place().toJSON()
  }, spot))
}

// Presses the arrow keys for a route.
export async function keys(tab, letters) {
  const arrows = { n: "ArrowUp", e: "ArrowRight", s: "ArrowDown", w: "ArrowLeft" }
  for (const letter of letters) await tab.press(arrows[letter])
}

export function waitForMaze(tab, milliseconds) {
  return becomes(() => tab.texts(".building"), [], milliseconds)
}

export function expectVerdict(tab, verdict, milliseconds) {
  return becomes(() => tab.texts(".verdict"), [verdict], milliseconds)
}

// Gives a function that draws whole numbers from a range, the same ones on every run.
export function drawing(seed) {
  return (least, most) => {
    seed = seed * 48271 % 2147483647
    return least + seed % (most - least + 1)
  }
}
