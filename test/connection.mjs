#!/usr/bin/env node
// Once the page has loaded, a whole day and its report never depend on the connection.
import assert from "node:assert/strict"
import { setTimeout as sleep } from "node:timers/promises"
import { withPage } from "./support/browser.mjs"

// What each kind of connection does with a request. One that leaves it open answers it late.
const connections = {
  "is good": (_, answer) => answer(),
  "drops every request": response => response.destroy(),
  "leads to a sign-in page": response => response.setHeader("content-type", "text/html").end("<p>Sign in"),
  "never answers": () => {},
  "stalls halfway through an answer": response => response.write("/* The rest is on its way. */"),
  "takes about as long as the page will wait": (_, answer) => setTimeout(answer, 1900),
}

// Each wait is for ten seconds at most.
async function expectTableOfIdleMonday(tab) {
  await tab.waitFor("Your costliest bus was Yellow at 2:44: 1,567 minutes.")
  assert.equal((await tab.texts(".visit")).length, 11)
  assert.deepEqual(await tab.texts(".others td:first-of-type, .sum td:first-of-type"), ["−29", "−5,092"])
}

for (const [name, connection] of Object.entries(connections)) {
  console.log(`A connection that ${name}`)
  await withPage(async (tab, site) => {
    const answers = []
    site.connection = (response, answer) => {
      const answerIfOpen = () => response.writableEnded || answer()
      answers.push(answerIfOpen)
      connection(response, answerIfOpen)
    }

    for (const label of ["Start the day", "Pause", "Clock off early"]) await tab.click(label)
    await expectTableOfIdleMonday(tab)
    await tab.click("Try Monday again")
    await tab.waitFor("See your best")
    await tab.click("See your best")
    await expectTableOfIdleMonday(tab)
    await tab.click("Show all")
    await tab.click("Show Yellow at 2:44")
    await tab.waitFor("With you, at 2:44")
    assert.equal((await tab.texts(".visit")).length, 21)

    // An answer that comes late changes nothing.
    const shown = await tab.texts("body")
    site.connection = (_, answer) => answer()
    for (const answer of answers) answer()
    await sleep(2000)
    assert.deepEqual(await tab.texts("body"), shown)
  })
}
