#!/usr/bin/env node
// No moment of any animation makes the page wider than the screen. A phone widens its viewport to
// hold such a page, and narrows it again under the next finger that lands.
import assert from "node:assert"
import { winFifthChapter, withPhones } from "./support/phone.mjs"

// Steps all the animations that have begun through their lengths, and gives the widest page.
function widestMoment() {
  const animations = document.getAnimations()
  const end = Math.max(...animations.map(animation => animation.effect.getComputedTiming().endTime))
  let widest = 0
  for (let time = 0; time < end; time += 20) {
    for (const animation of animations) animation.currentTime = time
    widest = Math.max(widest, document.documentElement.scrollWidth)
  }

  return widest
}

const screens = [[320, 568], [360, 640], [568, 320], [768, 1024], [844, 390], [1024, 768]]

await withPhones(async open => {
  for (const [width, height] of screens) {
    const phone = await open("chapter-5", width, height)
    await phone.shows(".desk")

    // No animation ends now, so each is there to be stepped through.
    await phone.send("Animation.setPlaybackRate", { playbackRate: 0 })
    await winFifthChapter(phone)
    for (const screen of [".desk", ".offprint"]) {
      await phone.shows(screen)
      const widest = await phone.run(widestMoment)
      assert.equal(widest, width, `${screen} is ${widest} wide at ${width} by ${height}`)
    }
  }
})
