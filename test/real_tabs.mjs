#!/usr/bin/env node
// What page tests can't show, since their Back loads the page again and their tabs share storage
// with no delay.
import assert from "node:assert/strict"
import { test } from "node:test"
import { inChromium } from "./chromium.mjs"

const chosen = ".challenges [aria-selected=true]"

// Reads the design off the machine, where each face has the tint of the place that it goes to.
async function shown(tab) {
  const trays = await tab.read(`[...document.querySelectorAll(".tray")].map(tray =>
    [...tray.querySelectorAll(".exit")].map(face => face.classList.value.match(/tint-(.)/)[1]))`)
  const words = trays.map(tints => tints.map(tint => "PABCDEFGH"[tint]).join(""))
  const count = parseInt(await tab.text(".quota-field strong"))
  return `${words.join("-")}-${count} under ${await tab.text(chosen)}`
}

for (const [moves, expected] of [
  [["back"], "AAAAAP-BBBBBB-100 under Restless"],
  [["back", "forward"], "AAAAAB-BBBBBP-97 under Clockwork"],
]) {
  test(`a reload keeps what shows after a link and ${moves.join(" and ")}`, () =>
    inChromium(async open => {
      const tab = await open("/")
      await tab.click("Add a tray")
      await tab.click("Restless")
      await tab.visit("/?design=AAAAAB-BBBBBP-97&challenge=clockwork")
      for (const move of moves) await tab[move]()
      assert(await tab.isCached())
      assert.equal(await shown(tab), expected)
      await tab.reload()
      assert.equal(await shown(tab), expected)
    }))
}

test("a reload keeps what shows, wherever Back and Forward end among a tab's three pages", async () => {
  for (const moves of ["back", "back back", "back back forward", "back back forward forward"]) {
    await inChromium(async open => {
      // Nothing is changed on the first page, and the third removes the second's challenge.
      const tab = await open("/")
      await tab.visit("/?design=PPPPPP-9&first=8&last=12&share=90&name=Egg+timer")
      await tab.visit("/?design=AAAAAB-BBBBBP-97")
      await tab.click("Remove this challenge")
      await tab.click("Clockwork")
      for (const move of moves.split(" ")) await tab[move]()
      assert(await tab.isCached())
      const before = await shown(tab)
      await tab.reload()
      assert.equal(await shown(tab), before, moves)
    })
  }
})

async function editChallenge(tab, fields) {
  await tab.click("Edit this challenge")
  for (const [field, text] of Object.entries(fields)) await tab.type(`#new-${field}`, text)
  await tab.click("Save")
}

for (const [isRemoved, name, window] of [
  [false, "Slower", "40 to 50"],
  [true, "About thirty", "25 to 35"],
]) {
  test(`later tabs open on ${name}, though a second tab was moved off Slow`, () =>
    inChromium(async open => {
      const first = await open("/?first=8&last=12&share=90&trays=2&name=Egg+timer")
      await first.visit("/?first=45&last=55&share=70&name=Slow")
      const second = await open("/")
      assert.equal(await second.text(chosen), "Slow")
      if (isRemoved) {
        await first.click("Remove this challenge")
      } else {
        await editChallenge(first, { name: "Slower" })
        await editChallenge(first, { first: "40", last: "50" })
      }

      await second.until(`document.querySelector("${chosen}").textContent == "About thirty"`)
      const goal = async tab => [await tab.text(chosen), await tab.text(".goal strong")]
      const third = await open("/")
      for (const tab of [first, third]) assert.deepEqual(await goal(tab), [name, window])
      for (const tab of [first, second, third]) await tab.close()
      assert.deepEqual(await goal(await open("/")), [name, window])
    }))
}

// With no window, Chromium sends the page this gesture's moves, and never takes over to scroll.
test("a swipe up from the slider isn't taken for a tap, even if nothing scrolls", () =>
  inChromium(async open => {
    const tab = await open("/?design=AAAAAB-BBBBBP-97")
    await tab.send("Emulation.setTouchEmulationEnabled", { enabled: true })
    const box = await tab.read(`const slider = document.querySelector("[type=range]")
      slider.scrollIntoView({ block: "center" })
      slider.getBoundingClientRect().toJSON()`)
    const [x, y] = [box.x + box.width / 2, box.y + box.height / 2]
    await tab.send("Input.synthesizeScrollGesture", { x, y, yDistance: -180, gestureSourceType: "touch" })
    assert.equal(await shown(tab), "AAAAAB-BBBBBP-97 under About thirty")
  }))
