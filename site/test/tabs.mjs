#!/usr/bin/env node
// Opens made mazes in tabs that really run at the same time.
import assert from "node:assert/strict"
import { test } from "node:test"
import { becomes, withBrowser } from "./support/chromium.mjs"
import { keys, waitForMaze } from "./support/game.mjs"

// A copy of chamber 2, titled "Gold".
const goldCode = "AQUCBAQkEpoNIAAAAAAAAQAAAAAAAAAAAB1Hb2xkyO_jrw"

// A new draft of 5 with each bell.
const bells = {
  "Bell 2": "AQUCAgYAAAAAAAAAAAAAAAAAAAAAAAAAAABCZWxsIDIY9j0D",
  "Bell 3": "AQUCAwYAAAAAAAAAAAAAAAAAAAAAAAAAAABCZWxsIDMM9tSx",
  "Bell 4": "AQUCBAYAAAAAAAAAAAAAAAAAAAAAAAAAAABCZWxsIDRg9Eiv",
  "Bell 5": "AQUCBQYAAAAAAAAAAAAAAAAAAAAAAAAAAABCZWxsIDV09KEd",
  "Bell 6": "AQUCBgYAAAAAAAAAAAAAAAAAAAAAAAAAAABCZWxsIDZI9ZvL",
}

test("five mazes that are opened at once are all on the shelf, in each of ten tries", () =>
  withBrowser({}, async openTab => {
    const home = await openTab()
    await home.visit(`/?made=${goldCode}`)
    await waitForMaze(home)
    await keys(home, "eenwnnws")
    await home.visit("/?workshop")
    const save = await home.run(() => ({ ...localStorage }))

    for (let i = 0; i < 10; i++) {
      await home.run(saved => { localStorage.clear(); Object.assign(localStorage, saved) }, save)
      const tabs = await Promise.all(Object.keys(bells).map(openTab))
      await Promise.all(Object.entries(bells).map(async ([title, code], place) => {
        await tabs[place].visit(`/?made=${code}`)
        await becomes(() => tabs[place].texts("h2"), [title])
      }))
      await Promise.all(tabs.map(tab => tab.close()))

      await home.visit("/?workshop")
      const titles = await home.texts(".shelf bdi")
      assert.equal(titles.pop(), "Gold")
      assert.deepEqual(titles.sort(), Object.keys(bells))
      assert.deepEqual(await home.texts(".unaided + bdi"), ["Gold"])
    }
  }))
