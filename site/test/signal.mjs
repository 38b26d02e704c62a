#!/usr/bin/env node
// Judges mazes with a real worker, whose script comes over a poor connection.
import assert from "node:assert/strict"
import { describe, test } from "node:test"
import { setTimeout as sleep } from "node:timers/promises"
import { withBrowser } from "./support/chromium.mjs"
import {
  betweenC3AndC4, clickOnBench, drawing, expectVerdict, keys, oneWay, severalWays, waitForMaze,
} from "./support/game.mjs"

const patience = 3000

// A new draft of 5, and the same with C3 walled off from C4.
const oneWayLink = "/?made=AQUCAwAAAAAAAAAAAAAAAAAAAAAAAAAAAAC5GTdi"
const severalWaysLink = "/?made=AQUCAwAAAAABAAAAAAAAAAAAAAAAAAAAAABWS4GD"
const refusal = "This link doesn't hold a playable maze"

async function withSignal(answersScript, steps) {
  let requests = 0
  const answers = path => {
    if (!path.includes("worker")) return true
    requests += 1
    return answersScript()
  }

  await withBrowser({ answers }, async openTab => steps(await openTab()))
  assert(requests > 0, "the worker's script was never asked for")
}

test("verdicts come while the script is unanswered, and its arrival changes nothing", () => {
  const script = Promise.withResolvers()
  return withSignal(() => script.promise, async tab => {
    await tab.visit("/?workshop")
    await expectVerdict(tab, oneWay, patience)
    assert.deepEqual(await tab.texts("button:disabled"), ["Undo"])
    await clickOnBench(tab, betweenC3AndC4)
    await expectVerdict(tab, severalWays, patience)

    const screen = await tab.texts("body")
    script.resolve(true)
    await sleep(1000)
    assert.deepEqual(await tab.texts("body"), screen)
    await tab.click("Undo")
    await expectVerdict(tab, oneWay, patience)
  })
})

test("a link is opened or refused while the script is unanswered", () =>
  withSignal(() => new Promise(() => {}), async tab => {
    await tab.visit(severalWaysLink)
    await waitForMaze(tab, patience)
    assert.deepEqual(await tab.texts("h2"), [refusal])
    assert.deepEqual(await tab.run(() => Object.keys(localStorage)), [])

    await tab.visit(oneWayLink)
    await waitForMaze(tab, patience)
    assert.deepEqual(await tab.texts("#cord-left"), ["2 of 2"])
    await keys(tab, "nn")
    assert.deepEqual(await tab.texts(".story"), ["You've reached the center in 2 steps."])
  }))

test("a script that's only slow is fetched once, and not again for each verdict", () => {
  let requests = 0
  return withSignal(() => sleep(1500, ++requests), async tab => {
    await tab.visit("/?workshop")
    await expectVerdict(tab, oneWay, patience)
    await sleep(3000)
    await clickOnBench(tab, betweenC3AndC4)
    await expectVerdict(tab, severalWays, patience)
    assert.equal(requests, 1)
  })
})

// Each way of asking for a maze to be judged, and the answer that has to come.
const errands = [
  async tab => {
    await tab.visit(severalWaysLink)
    await waitForMaze(tab, patience)
    assert.deepEqual(await tab.texts("h2"), [refusal])
  },
  async tab => {
    await tab.click("New 5 × 5")
    await expectVerdict(tab, oneWay, patience)
    await tab.click("Play")
    await waitForMaze(tab, patience)
    assert.deepEqual(await tab.texts("#cord-left"), ["2 of 2"])
  },
  async (tab, draw) => {
    const sides = Array.from({ length: draw(1, 8) }, () => 5 + 2 * draw(0, 2))
    for (const side of sides) await tab.click(`New ${side} × ${side}`)
    await expectVerdict(tab, `One way through, in ${(sides.at(-1) - 1) / 2} steps.`, patience)
  },
]

describe("the right answer comes in time, whatever becomes of each request", { concurrency: true }, () => {
  for (const seed of [1, 2, 3]) {
    test(`mix ${seed}`, () => {
      const [draw, drawFate] = [drawing(seed), drawing(seed + 100)]
      const fates = [() => true, () => false, () => new Promise(() => {}), () => sleep(drawFate(0, 4000), true)]
      return withSignal(() => fates[drawFate(0, fates.length - 1)](), async tab => {
        await tab.visit("/?maze=1")
        for (let i = 0; i < 15; i++) {
          await tab.click("Workshop")
          await errands[draw(0, errands.length - 1)](tab, draw)
        }
      })
    })
  }
})
