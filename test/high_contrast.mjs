#!/usr/bin/env node
// Looks at the built page with forced colors, in both themes. A page test can't turn those on.
// To run it alone: stet build && SITE=site/tmp/site test/high_contrast.mjs
import { withTab } from "./chromium.mjs"
import { commonest, legibility, readPng, sharpness } from "./pixels.mjs"

let tab, theme

function expect(isTrue, complaint) {
  if (isTrue) return
  console.log(`${theme} theme: ${complaint}`)
  process.exitCode = 1
}

// The window is as tall as the page, so that nothing is covered or out of sight.
async function open(code, width, height) {
  const size = { width, height, deviceScaleFactor: sharpness, mobile: false }
  await tab.send("Emulation.setDeviceMetricsOverride", size)
  await tab.visit("/icon.svg")
  await tab.run(() => localStorage.clear())
  await tab.visit(`/?fair=${code}`)
}

async function click(...labels) {
  for (const label of labels) {
    await tab.run(label => {
      const buttons = [...document.querySelectorAll("button")]
      buttons.find(button => (button.ariaLabel ?? button.textContent) === label).click()
    }, label)
    await tab.settle()
  }
}

async function screenshot() {
  const { data } = await tab.send("Page.captureScreenshot", { optimizeForSpeed: true })
  return readPng(Buffer.from(data, "base64"))
}

function boxOf(selector, margin) {
  return tab.run((selector, margin) => {
    const { left, top, right, bottom } = document.querySelector(selector).getBoundingClientRect()
    return { left: left - margin, top: top - margin, right: right + margin, bottom: bottom + margin }
  }, selector, margin)
}

// Runs in the page, and finds each line of words inside an element.
function wordsIn(selector) {
  const found = [], range = document.createRange()
  const walker = document.createTreeWalker(document.querySelector(selector), NodeFilter.SHOW_TEXT)
  while (walker.nextNode()) {
    const name = walker.currentNode.data.trim()
    range.selectNode(walker.currentNode)
    for (const box of range.getClientRects()) {
      if (/\w/.test(name) && box.width > 5) found.push({ name, box: box.toJSON() })
    }
  }

  return found
}

async function expectLegible(selector) {
  const [colorsIn, parts] = [await screenshot(), await tab.run(wordsIn, selector)]
  expect(parts.length > 0, `${selector} is empty`)
  for (const { name, box } of parts) {
    const ratio = legibility(colorsIn(box))
    expect(ratio >= 4.5, `"${name}" in ${selector} has a contrast of ${ratio.toFixed(1)}`)
  }
}

async function checkLamps() {
  const colorsIn = await screenshot()
  const lookOf = async selector => {
    const edge = await tab.run(it => getComputedStyle(document.querySelector(it)).borderStyle, selector)
    return `${commonest(colorsIn(await boxOf(selector, -4))).toString(16)} ${edge}`
  }

  const key = []
  for (const at of [1, 2, 3]) key.push(await lookOf(`.key span:nth-child(${at}) .lamp`))
  expect(new Set(key).size === 3, `the key's lamps look alike: ${key.join(", ")}`)
  const [lit, dark, unread] = key

  // The third row is 6:45, and the first is 6:00.
  for (const [row, stall, look] of [
    [3, "Burger", dark], [3, "Karaoke", dark], [3, "Coffee", lit], [3, "Popcorn", lit],
    [1, "Lemonade", unread], [1, "Sushi", unread],
  ]) {
    const lamp = `.diary tbody tr:nth-child(${row}) [aria-label^=${stall}]`
    expect((await lookOf(lamp)) === look, `${stall}'s lamp doesn't match the key`)
  }
}

async function checkClues() {
  await open("carnival-1", 1400, 1600)
  await expectLegible(".sum-sheet ol")
  await checkLamps()
  await click("Burger draws 1 A", "Karaoke draws 1 A")
  await expectLegible(".sum-sheet ol")
  const flagged = await tab.run(() => {
    return [...document.querySelectorAll(".sum[aria-current=true]")]
      .map(sum => `${sum.querySelector(".fuse").textContent} ${sum.querySelector(".flag") !== null}`)
  })

  expect(flagged.join() === "White: false,Purple: true", `6:45's sums are flagged ${flagged}`)
}

await withTab(process.env.SITE, async opened => {
  tab = opened
  for (theme of ["dark", "light"]) {
    const media = { "forced-colors": "active", "prefers-color-scheme": theme, "prefers-reduced-motion": "reduce" }
    const features = Object.entries(media).map(([name, value]) => ({ name, value }))
    await tab.send("Emulation.setEmulatedMedia", { features })
    await checkClues()
  }
})
