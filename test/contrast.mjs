#!/usr/bin/env node
// Looks at the built page's stars with forced colors on, which a page test can't do.
import assert from "node:assert/strict"
import { test } from "node:test"

import { withPage } from "./support/chromium.mjs"
import { range } from "./support/range.mjs"
import { installStage } from "./support/stage.mjs"
import { address, at, route, turn } from "./support/waltz.mjs"

// With its last two strokes broken, the route plays every note but misses the third star.
const arrows = route.slice(0, 168) + "^^^^^^v^^^^^vvvvvv^vvvvv"

// The game needs two frames to a step, so there's a move for each half step from the count-in on.
const halfSteps = range(-11, 2 * arrows.length + 3).map(halves => halves / 2)
const moves = halfSteps.map(step => turn(arrows[Math.floor(step)], at(step)))

// This runs in the page.
async function playWaltz({ setTime, settle, drawFrame, button, make, waitForPlay }, moves) {
  await waitForPlay()
  await make({ click: "Play" })
  await drawFrame()
  for (const move of moves) {
    setTime(move.at)
    await make(move)
    await drawFrame()
  }

  while (!button("Play it again")) await settle()
}

// So does this. It reads all that's labeled as stars from a picture of the window, going only by
// what's much lighter or darker than its background. A star is solid if its middle is.
async function readStars(png, scale) {
  const picture = await createImageBitmap(new Blob([Uint8Array.fromBase64(png)]))
  const pen = new OffscreenCanvas(picture.width, picture.height).getContext("2d")
  pen.drawImage(picture, 0, 0)

  function readStar(left, top, width, height) {
    const { data } = pen.getImageData(left, top, width, height)
    const lightness = i => 0.3 * data[4 * i] + 0.6 * data[4 * i + 1] + 0.1 * data[4 * i + 2]
    const isInk = i => Math.abs(lightness(i) - lightness(0)) > 110
    const ink = [...Array(width * height).keys()].filter(isInk)
    if (ink.length === 0) return "?"
    const middle = place => Math.round(ink.reduce((sum, i) => sum + place(i), 0) / ink.length)
    return isInk(middle(i => Math.floor(i / width)) * width + middle(i => i % width)) ? "★" : "☆"
  }

  return [...document.querySelectorAll("[role=img][aria-label*=star i]")].map(element => {
    const box = element.getBoundingClientRect()
    const count = element.ariaLabel.endsWith("3 stars") ? 3 : 1
    const place = i => [box.x + (i * box.width) / count, box.y, box.width / count, box.height]
    const read = (_, i) => readStar(...place(i).map(length => Math.round(length * scale)))
    return Array.from({ length: count }, read).join("")
  })
}

const scale = 3
const setup = `
  window.stage = (${installStage})()
  localStorage.setItem("bilge-accordion.record", '{"stars":{"reel":3,"march":1}}')
`

for (const theme of ["light", "dark"]) {
  test(`in a ${theme} theme, just the earned stars are solid, whichever dance is chosen`, () =>
    withPage(process.env.SITE, address, setup, async page => {
      const size = { width: 800, height: 600, deviceScaleFactor: scale, mobile: false }
      const features = [
        { name: "forced-colors", value: "active" },
        { name: "prefers-color-scheme", value: theme },
        { name: "prefers-reduced-motion", value: "reduce" },
      ]

      await page.send("Emulation.setDeviceMetricsOverride", size)
      await page.send("Emulation.setEmulatedMedia", { features })
      async function stars() {
        await page.evaluate("stage.settle().then(() => document.getAnimations().forEach(it => it.cancel()))")
        const { data } = await page.send("Page.captureScreenshot")
        return page.evaluate(`(${readStars})("${data}", ${scale})`)
      }

      await page.evaluate(`(${playWaltz})(stage, ${JSON.stringify(moves)})`)
      const row = ["★★☆", "★☆☆", "☆☆☆", "☆☆☆", "★★★"]
      assert.deepEqual(await stars(), [...row, "★", "★", "☆"])
      for (const dance of [1, 2, 3, 4]) {
        await page.evaluate(`document.querySelectorAll("[role=tab]")[${dance}].click()`)
        assert.deepEqual(await stars(), row)
      }
    }))
}
