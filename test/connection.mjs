#!/usr/bin/env node
// Once the page has loaded, a whole day and its report never depend on the connection.
import assert from "node:assert/strict"
import { setTimeout as sleep } from "node:timers/promises"
import { withPage } from "./support/browser.mjs"

async function expectTableOfIdleMonday(tab) {
  await tab.waitFor("Your costliest bus was Yellow at 2:44: 1,567 minutes.")
  assert.equal((await tab.texts(".visit")).length, 11)
  assert.deepEqual(await tab.texts(".others td:first-of-type, .sum td:first-of-type"), ["−29", "−5,092"])
}

await withPage(async (tab, site) => {
  const unanswered = []
  site.connection = (_, answer) => unanswered.push(answer)

  for (const label of ["Start the day", "Pause", "Clock off early"]) await tab.click(label)
  await expectTableOfIdleMonday(tab)
  await tab.click("Try Monday again")
  await tab.waitFor("See your best")
  await tab.click("See your best")
  await expectTableOfIdleMonday(tab)
  await tab.click("Show all")
  await tab.click("Show Yellow at 2:44")
  await tab.waitFor("With you, at 2:44")
  assert.equal((await tab.texts(".visit")).length, 21)

  // An answer that comes late changes nothing.
  const shown = await tab.texts("body")
  site.connection = (_, answer) => answer()
  for (const answer of unanswered) answer()
  await sleep(2000)
  assert.deepEqual(await tab.texts("body"), shown)
})
