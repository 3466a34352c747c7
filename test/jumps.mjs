#!/usr/bin/env node
// One press shows the line that it names. A scene's height is only a guess until it's been near the
// window. Page tests don't show that, so this runs the built site.
import assert from 'node:assert/strict'
import { setTimeout as sleep } from 'node:timers/promises'
import { withPage } from './support/browser.mjs'

const listOf = (size, item) => Array.from({ length: size }, (_, at) => item(at + 1))

async function startFilm(page, scenes, lines) {
  const speeches = listOf(lines, line => `${line % 2 ? 'ANN' : 'BOB'}\nLine ${line}.\n\n`).join('')
  await page.load()
  for (const name of ['Film', 'New film from a script…']) await page.press(name)
  await page.send('Input.insertText', { text: listOf(scenes, n => `INT. ROOM ${n} - DAY\n\n${speeches}`).join('') })
  await page.press('Start lining')
  await page.load()
}

// All of the line's words are in the window, with nothing over them. Both numbers count from 1.
async function expectInView(page, scene, line) {
  const seen = await page.run(id => {
    const row = document.getElementById(id)
    const words = row.querySelector('p').getBoundingClientRect()
    const isSeen = y => row.contains(document.elementFromPoint(words.x + 2, y))
    return { top: words.top, isClear: isSeen(words.top + 1) && isSeen(words.bottom - 1) }
  }, `line-${scene - 1}-${line - 1}`)
  assert(seen.isClear, `scene ${scene}, line ${line} is hidden, at ${Math.round(seen.top)} pixels`)
}

await withPage(async page => {
  // Short scenes.
  await page.resize(1440, 900)
  await startFilm(page, 30, 2)
  await page.press('Go to scene 15')
  await expectInView(page, 15, 1)
  await sleep(3000)
  await expectInView(page, 15, 1)
  for (const scene of [30, 4, 16]) {
    await page.press(`Go to scene ${scene}`)
    await expectInView(page, scene, 1)
  }

  for (const name of ['New take in scene 15', 'BOB', 'Log take']) await page.press(name)
  await page.load()
  await page.press('Scene 15, line 2')
  await expectInView(page, 15, 2)

  // Long scenes.
  await startFilm(page, 10, 20)
  for (const name of ['Not shot yet: 10 scenes', 'Scene 8, lines 1–20']) await page.press(name)
  await expectInView(page, 8, 1)

  // A phone.
  await page.resize(390, 800)
  await startFilm(page, 90, 13)
  for (const name of ['Reshoots', 'Not shot yet: 90 scenes', 'Scene 45, lines 1–13']) await page.press(name)
  await expectInView(page, 45, 1)
})
