#!/usr/bin/env node
// A pen pencils a word with its first tap, and writes it with its second. Page tests have no pen.
import assert from "node:assert"
import { withPhones } from "./support/phone.mjs"

// Scrolls the card's list to a word, and gives the middle of its row.
function findRow(word) {
  const row = [...document.querySelectorAll(".offer b")].find(b => b.textContent == word)
  row.scrollIntoView({ block: "nearest" })
  const { x, y, width, height } = row.getBoundingClientRect()
  return { x: x + width / 2, y: y + height / 2 }
}

await withPhones(async open => {
  const tablet = await open("chapter-5", 1280, 800)
  await tablet.openCard("8 Across")
  const owl = await tablet.run(findRow, "OWL")

  await tablet.tapWithPen(owl)
  await tablet.until(() => document.querySelector(".notices button")?.textContent == "Write")
  assert.deepEqual(await tablet.texts(".pencil"), ["O", "W"])
  assert.deepEqual(await tablet.texts(`.clue[aria-label^="8 Across,"] b`), ["EEL"])
  assert.equal(await tablet.run(() => localStorage.length), 0)

  await tablet.tapWithPen(owl)
  await tablet.shows(".ledger")
  assert.deepEqual(await tablet.texts(".ledger .change"), ["EEL OWL 8 Across"])
})
