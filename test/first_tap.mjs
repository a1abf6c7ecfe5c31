#!/usr/bin/env node
// On a phone, each button under the published page works at its first tap.
import assert from "node:assert"
import { winFifthChapter, withPhones } from "./support/phone.mjs"

const outcomes = {
  "On to Chapter VI": () => location.search == "?part=chapter-6",
  "Back to the desk": () => !!document.querySelector(".desk"),
  "Print": () => window.hasPrinted,
}

const screens = [[360, 640], [390, 844], [412, 780]]
const cases = [
  ...screens.flatMap(screen => [false, true].map(reload => [screen, "On to Chapter VI", reload])),
  [screens[0], "Back to the desk", false],
  [screens[0], "Print", false],
]

await withPhones(async open => {
  for (const [[width, height], button, isReloaded] of cases) {
    console.log(`${button}, at ${width} by ${height}${isReloaded ? ", after a reload" : ""}`)
    const phone = await open("chapter-5", width, height)
    await winFifthChapter(phone)
    await phone.shows(".seal")
    if (isReloaded) {
      await phone.run(() => { window.isOld = true; location.reload() })
      await phone.until(() => !window.isOld && !!document.querySelector(".seal"))
    }

    await phone.until(() => document.getAnimations().length == 0)
    await phone.run(() => { window.print = () => { window.hasPrinted = true } })
    for (let swipes = 0; swipes < 3; swipes++) {
      await phone.touch(...[0.9, 0.7, 0.4, 0.1].map(part => ({ x: 100, y: height * part })))
    }

    assert.equal(await phone.run(() => document.documentElement.scrollWidth), width)
    await phone.tap(button)
    await phone.until(outcomes[button])
  }
})
