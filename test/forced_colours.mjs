#!/usr/bin/env node
// A high-contrast theme paints over every background, so this looks at pictures of the page in one.
import assert from "node:assert/strict"
import { withPage } from "./support/browser.mjs"

const setTheme = (tab, forced, scheme) => tab.send("Emulation.setEmulatedMedia", {
  features: [{ name: "forced-colors", value: forced }, { name: "prefers-color-scheme", value: scheme }],
})

// This is WCAG's measure, and its least contrast for a graphic.
function standsOut(one, other) {
  const linear = value => value <= 0.04045 ? value / 12.92 : ((value + 0.055) / 1.055) ** 2.4
  const light = ([r, g, b]) => 0.2126 * linear(r / 255) + 0.7152 * linear(g / 255) + 0.0722 * linear(b / 255) + 0.05
  return Math.max(light(one), light(other)) / Math.min(light(one), light(other)) >= 3
}

async function expectGaugeAndTimeline(tab) {
  const colourAt = await tab.picture(), paper = colourAt(2, 2)
  const isInk = (x, y) => standsOut(colourAt(x, y), paper)

  const needle = await tab.box(".needle")
  assert(isInk(needle.x + needle.width / 2, needle.y + 4), "there's no needle")

  const zones = await tab.box(".zones"), y = zones.y + zones.height / 2
  for (const share of [0, 0.5, 0.62, 1]) {
    const x = zones.x + share * zones.width
    const across = [-3, -2, -1, 0, 1, 2, 3].map(step => colourAt(x + step, y))
    assert(across.some(it => standsOut(it, across[0])), `no zone ends at ${share}`)
  }

  // 2:30 is a sixth of the way. No badge covers these places.
  const track = await tab.box(".track"), middle = track.y + track.height / 2
  const along = share => track.x + share * track.width
  assert(isInk(along(0.15), middle) && !isInk(along(0.2), middle), "the bar doesn't end at 2:30")
  assert([-1, 0, 1].some(step => isInk(along(0.9), track.y + step)), "the rest of the day isn't drawn")
}

// Whatever the ordinary look shows as a bare patch of colour has to show in a high-contrast theme too.
async function expectEveryPatch(tab) {
  await setTheme(tab, "none", "light")
  const names = await tab.run(() => {
    const isPatch = it => it.innerText === "" && it.offsetWidth > 0 && it.childElementCount === 0
      && getComputedStyle(it).backgroundColor !== "rgba(0, 0, 0, 0)"
    const patches = [...document.querySelectorAll("main [class]")].filter(isPatch)
    return [...new Set(patches.map(it => `.${it.classList[0]}`))]
  })

  assert(names.length > 0)
  const lost = []
  for (const scheme of ["light", "dark"]) {
    await setTheme(tab, "active", scheme)
    for (const name of names) {
      await tab.run(name => document.querySelector(name).scrollIntoView({ block: "center" }), name)
      const box = await tab.box(name), colourAt = await tab.picture()
      const column = Array.from({ length: box.height }, (_, down) => colourAt(box.x + box.width * 0.6, box.y + down))
      if (!column.some(it => standsOut(it, colourAt(2, 2)))) lost.push(`${name} in ${scheme}`)
    }
  }

  assert.deepEqual(lost, [])
}

await withPage(async tab => {
  for (const label of ["Start the day", "Pause", "Clock off early"]) await tab.click(label)
  await tab.waitFor("Your costliest bus", 60)
  await expectEveryPatch(tab)
})

await withPage(async tab => {
  for (const label of ["Brisk", "Start the day"]) await tab.click(label)

  // The page stops itself, so that a slow machine stops at the same time.
  await tab.run(async () => {
    while (document.querySelector(".clock").innerText < "2:30") await new Promise(requestAnimationFrame)
    document.querySelector("[aria-label=Pause]").click()
    document.head.appendChild(document.createElement("style")).textContent = "dialog, ::backdrop { opacity: 0 !important }"
  })

  await expectEveryPatch(tab)
  for (const scheme of ["light", "dark"]) {
    for (const [width, height] of [[1280, 720], [360, 640]]) {
      console.log(`${scheme}, at ${width} by ${height}`)
      await tab.resize(width, height)
      await setTheme(tab, "active", scheme)
      await expectGaugeAndTimeline(tab)
    }
  }
})
