#!/usr/bin/env node
// Only the mouse's main button holds a bus. A page test can't keep any other button down.
import assert from "node:assert/strict"
import { withPage } from "./support/browser.mjs"

await withPage(async tab => {
  await tab.click("Start the day")
  await tab.waitFor("Hold the bus")
  const { x, y } = await tab.box("#hold")
  for (const [button, holds] of [["right", false], ["left", true]]) {
    const mouse = type => tab.send("Input.dispatchMouseEvent", { type, button, clickCount: 1, x: x + 20, y: y + 20 })
    await mouse("mousePressed")
    await tab.run(() => new Promise(requestAnimationFrame))
    const [words] = await tab.texts("#hold strong")
    assert.equal(words !== "Hold the bus", holds, `with the ${button} button down, it reads "${words}"`)
    await mouse("mouseReleased")
  }
})
