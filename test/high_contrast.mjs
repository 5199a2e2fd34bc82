#!/usr/bin/env node
// Looks at the built page with forced colors, in both themes. A page test can't turn those on.
// To run it alone: stet build && SITE=site/tmp/site test/high_contrast.mjs
import { withTab } from "./chromium.mjs"
import { commonest, contrast, legibility, readPng, sharpness } from "./pixels.mjs"

let tab, theme

function expect(isTrue, complaint) {
  if (isTrue) return
  console.log(`${theme} theme: ${complaint}`)
  process.exitCode = 1
}

// The window is as tall as the page, so that nothing is covered or out of sight.
async function open(code, width, height) {
  const size = { width, height, deviceScaleFactor: sharpness, mobile: false }
  await tab.send("Emulation.setDeviceMetricsOverride", size)
  await tab.visit("/icon.svg")
  await tab.run(() => localStorage.clear())
  await tab.visit(`/?fair=${code}`)
}

async function click(...labels) {
  for (const label of labels) {
    await tab.run(label => {
      const buttons = [...document.querySelectorAll("button")]
      buttons.find(button => (button.ariaLabel ?? button.textContent) === label).click()
    }, label)
    await tab.settle()
  }
}

// Of the window, or of one box in it.
async function screenshot(box) {
  const clip = box && { x: box.left, y: box.top, width: box.right - box.left, height: box.bottom - box.top, scale: 1 }
  const { data } = await tab.send("Page.captureScreenshot", { clip, optimizeForSpeed: true })
  return readPng(Buffer.from(data, "base64"))
}

function boxOf(selector, margin) {
  return tab.run((selector, margin) => {
    const { left, top, right, bottom } = document.querySelector(selector).getBoundingClientRect()
    return { left: left - margin, top: top - margin, right: right + margin, bottom: bottom + margin }
  }, selector, margin)
}

// Runs in the page, and finds each line of words and each icon. The picture has colors of its own.
function partsOnShow() {
  const parts = [], range = document.createRange()
  const walker = document.createTreeWalker(document.querySelector("dialog") ?? document.body)
  while (walker.nextNode()) {
    const node = walker.currentNode, parent = node.parentElement
    const isIcon = node.nodeName === "svg" && !node.closest(".scene")
    if (!isIcon && !(node instanceof Text && /\w/.test(node.data))) continue
    if (parent.closest(".sr-only, :disabled, [aria-disabled=true]")) continue
    if (!parent.checkVisibility({ visibilityProperty: true })) continue
    const name = isIcon ? `the icon in "${parent.ariaLabel ?? parent.textContent}"` : `"${node.data}"`

    // A chip that's ruled out is meant to be faint.
    const least = isIcon || parent.closest(".passed-over") ? 3 : 4.5
    range.selectNode(node)
    for (const box of isIcon ? node.getClientRects() : range.getClientRects()) {
      if (box.width > 5) parts.push({ name, least, box: box.toJSON() })
    }
  }

  return parts
}

async function expectAllLegible() {
  const [colorsIn, parts] = [await screenshot(), await tab.run(partsOnShow)]
  expect(parts.length > 0, "the page is empty")
  for (const { name, least, box } of parts) {
    const ratio = legibility(colorsIn(box))
    expect(ratio >= least, `${name} has a contrast of ${ratio.toFixed(1)}`)
  }
}

// Toggles an element's class, attribute or focus, and expects that to make a strong difference to
// this share of its pixels.
async function expectSignal(selector, state, share = 0.04) {
  const box = await boxOf(selector, 5)
  const toggle = () => tab.run((selector, state) => {
    // Once it's been toggled, the selector may find another.
    const element = (window.tried ??= {})[selector] ??= document.querySelector(selector)
    if (state === "focus") {
      document.activeElement === element ? element.blur() : element.focus({ focusVisible: true })
    } else if (state === "checked") {
      element.checked = !element.checked
    } else if (state.startsWith("aria-")) {
      element.setAttribute(state, element.getAttribute(state) !== "true")
    } else {
      element.classList.toggle(state)
    }
  }, selector, state)

  const before = (await screenshot(box))()
  await toggle()
  const after = (await screenshot(box))()
  await toggle()
  const changed = before.filter((color, at) => contrast(color, after[at]) >= 3).length / before.length
  expect(changed >= share, `${state} changes only ${(100 * changed).toFixed(1)}% of ${selector}`)
}

async function checkLamps() {
  const colorsIn = await screenshot()
  const lookOf = async selector => {
    const edge = await tab.run(it => getComputedStyle(document.querySelector(it)).borderStyle, selector)
    return `${commonest(colorsIn(await boxOf(selector, -4))).toString(16)} ${edge}`
  }

  const key = []
  for (const at of [1, 2, 3]) key.push(await lookOf(`.key span:nth-child(${at}) .lamp`))
  expect(new Set(key).size === 3, `the key's lamps look alike: ${key.join(", ")}`)
  const [lit, dark, unread] = key

  // The third row is 6:45, and the first is 6:00.
  for (const [row, stall, look] of [
    [3, "Burger", dark], [3, "Karaoke", dark], [3, "Coffee", lit], [3, "Popcorn", lit],
    [1, "Lemonade", unread], [1, "Sushi", unread],
  ]) {
    const lamp = `.diary tbody tr:nth-child(${row}) [aria-label^=${stall}]`
    expect((await lookOf(lamp)) === look, `${stall}'s lamp doesn't match the key`)
  }
}

async function checkClues() {
  await open("carnival-1", 1400, 1600)
  await expectAllLegible()
  await checkLamps()
  await click("Burger draws 1 A", "Karaoke draws 1 A")
  await expectAllLegible()
  const flagged = await tab.run(() => {
    return [...document.querySelectorAll(".sum[aria-current=true]")]
      .map(sum => `${sum.querySelector(".fuse").textContent} ${sum.querySelector(".flag") !== null}`)
  })

  expect(flagged.join() === "White: false,Purple: true", `6:45's sums are flagged ${flagged}`)
}

// Each thing that the ordinary look tells by a color. One that's filled has to change more.
async function checkSignals() {
  await open("carnival-1", 1400, 1600)
  await click("Burger draws 6 A", "Magic is on White", "Follow the lights", "Get a hint", "Tell me more")
  await expectAllLegible()
  await expectSignal(".stall-card.hinted", "hinted", 0.02)
  await expectSignal(".option.hinted", "hinted")
  await click("Burger draws 1 A", "Karaoke draws 1 A", "Sushi draws 4 A", "6:45")
  await expectAllLegible()
  for (const [selector, state, share] of [
    [".sum[aria-current=true]:not(.broken)", "aria-current", 0.3],
    [".sum[aria-current=true].broken", "broken"],
    [".sum[aria-current=false].broken", "broken"],
    [".sum[aria-current=true]", "focus"],
    [".time[aria-pressed=true]", "aria-pressed", 0.3],
    [".time[aria-pressed=true]", "focus"],
    [".stall-card.running", "running"],
    [".option.cord-0[aria-pressed=true]", "aria-pressed", 0.3],
    [".loads [aria-pressed=true]", "aria-pressed", 0.3],
    [".loads [aria-pressed=true]", "focus"],
    [".option.crossed", "crossed", 0.01],
    [".loads .passed-over", "passed-over"],
    [".segmented [aria-pressed=true]", "aria-pressed", 0.3],
  ]) await expectSignal(selector, state, share)

  await click("Start over")
  await expectAllLegible()
}

// What's left: the reminder on a narrow screen, the save warning, free play and the picker.
async function checkOtherPanels() {
  await open("green-1", 390, 2600)
  await tab.run(() => { Storage.prototype.setItem = () => { throw new Error("full") } })
  await click("Arcade draws 3 A", "Burger draws 4 A", "Magic draws 2 A")
  expect(await tab.run(() => document.querySelector(".alert") !== null), "there's no warning")
  await expectAllLegible()
  await click("Ramen draws 3 A", "Follow the lights")
  await expectAllLegible()
  await expectSignal("[role=switch]", "checked")
  await click("Village Green No. 1")
  await expectAllLegible()
  await expectSignal(".level[aria-current=true]", "aria-current", 0.3)
}

await withTab(process.env.SITE, async opened => {
  tab = opened
  for (theme of ["dark", "light"]) {
    const media = { "forced-colors": "active", "prefers-color-scheme": theme, "prefers-reduced-motion": "reduce" }
    const features = Object.entries(media).map(([name, value]) => ({ name, value }))
    await tab.send("Emulation.setEmulatedMedia", { features })
    await checkClues()
    await checkSignals()
    await checkOtherPanels()
  }
})
