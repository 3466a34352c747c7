#!/usr/bin/env node
// One press shows the line that it names. A scene's height is only a guess until it's been near the
// window. Page tests don't show that, so this runs the built site.
import assert from 'node:assert/strict'
import { setTimeout as sleep } from 'node:timers/promises'
import { withPage } from './support/browser.mjs'

const listOf = (size, item) => Array.from({ length: size }, (_, at) => item(at + 1))

async function startFilm(page, scenes, lines) {
  const speeches = listOf(lines, line => `${line % 2 ? 'ANN' : 'BOB'}\nLine ${line}.\n\n`).join('')
  await page.load()
  for (const name of ['Film', 'New film from a script…']) await page.press(name)
  await page.run(source => {
    const box = document.querySelector('textarea')
    box.value = source
    box.dispatchEvent(new Event('input', { bubbles: true }))
  }, listOf(scenes, n => `INT. ROOM ${n} - DAY\n\n${speeches}`).join(''))
  await page.press('Start lining')
  await page.load()
}

// All of the line's words are in the window, with nothing over them. Both numbers count from 1.
async function expectInView(page, scene, line) {
  const seen = await page.run(id => {
    const row = document.getElementById(id)
    const words = row.querySelector('p').getBoundingClientRect()
    const isSeen = y => row.contains(document.elementFromPoint(words.x + 2, y))
    return { top: words.top, isClear: isSeen(words.top + 1) && isSeen(words.bottom - 1) }
  }, `line-${scene - 1}-${line - 1}`)
  assert(seen.isClear, `scene ${scene}, line ${line} is hidden, at ${Math.round(seen.top)} pixels`)
}

async function testExamples(page) {
  // Short scenes.
  await page.resize(1440, 900)
  await startFilm(page, 30, 2)
  await page.press('Go to scene 15')
  await expectInView(page, 15, 1)
  await sleep(3000)
  await expectInView(page, 15, 1)
  for (const scene of [30, 4, 16]) {
    await page.press(`Go to scene ${scene}`)
    await expectInView(page, scene, 1)
  }

  for (const name of ['New take in scene 15', 'BOB', 'Log take']) await page.press(name)
  await page.load()
  await page.press('Scene 15, line 2')
  await expectInView(page, 15, 2)

  // Long scenes.
  await startFilm(page, 10, 20)
  for (const name of ['Not shot yet: 10 scenes', 'Scene 8, lines 1–20']) await page.press(name)
  await expectInView(page, 8, 1)

  // A phone.
  await page.resize(390, 800)
  await startFilm(page, 90, 13)
  for (const name of ['Reshoots', 'Not shot yet: 90 scenes', 'Scene 45, lines 1–13']) await page.press(name)
  await expectInView(page, 45, 1)
}

// The draws are the same on every run.
let seed = 1
const below = limit => (seed = seed * 48271 % 2147483647) % limit
const oneOf = choices => choices[below(choices.length)]

// Scenes of every height and width, some with a heading that wraps. Each take is wavy on the last line.
function drawnScene(number) {
  const lines = listOf(oneOf([1, 2, 3, 8, 30]), line => ({
    speaker: 'ANN',
    words: `Line ${line}. `.repeat(oneOf([1, 1, 4])),
    lead_in: listOf(oneOf([0, 0, 0, 1, 12]), () => 'They wait.'),
  }))
  const clips = listOf(oneOf([0, 0, 1, 14]), take => ({
    slate: { setup: 'A', number: take, card: 0, shot: 'Wide two-shot' },
    marks: listOf(lines.length, line => ({ is_on_camera: line < lines.length })),
  }))
  return { number: `${number}`, heading: `INT. ${'THE FAR ROOM, '.repeat(oneOf([1, 1, 7]))}DAY`, lines, clips }
}

async function openFilm(page, script) {
  await page.load()
  await page.run(text => {
    const chosen = new DataTransfer()
    chosen.items.add(new File([text], 'film.json'))
    const input = document.querySelector('input[type=file]')
    input.files = chosen.files
    input.dispatchEvent(new Event('change', { bubbles: true }))
  }, JSON.stringify({ title: 'Drawn', source: '', script, cards: [[0, { label: 'A001' }]] }))
  await page.until(() => document.querySelector('dialog') !== null)
  await page.press('Open')
}

// Presses the scene's heading or a frame in the strip, or its entry, and returns the line that's named.
async function pressAny(page, script, scene, isPhone) {
  const { number, lines: { length: last }, clips } = scene
  const isShot = clips.length > 0
  const kind = oneOf(['heading', 'frame', 'entry'])
  if (kind === 'heading') {
    await page.press(`Go to scene ${number}`)
    return 1
  }

  if (kind === 'frame') {
    const line = below(last) + 1
    const verdict = !isShot ? 'Not shot' : line === last ? 'No picture' : 'A001 only'
    await page.press(`Scene ${number}, line ${line}: ${verdict}`)
    return line
  }

  if (isPhone) await page.press('Reshoots')
  if (!await page.run(() => document.querySelector('details').open)) {
    await page.press(`Not shot yet: ${script.filter(each => each.clips.length === 0).length} scenes`)
  }

  await page.press(`Scene ${number}, ${isShot || last === 1 ? `line ${last}` : `lines 1–${last}`}`)
  return isShot ? last : 1
}

async function testDrawnPresses(page, width, height) {
  const script = listOf(40, drawnScene)
  await page.resize(width, height)
  await openFilm(page, script)
  let scene, line
  for (let round = 0; round < 14; round++) {
    if (round % 5 === 0) await page.load()
    scene = round === 5 ? script.at(-1) : oneOf(script)
    line = await pressAny(page, script, scene, width <= 1000)
    await expectInView(page, scene.number, line)
  }

  // The line stays while the text wraps anew, but doesn't hold on to someone who scrolls away.
  await page.resize(width + 150, height)
  await expectInView(page, scene.number, line)
  for (const deltaY of [-2000, 2000]) {
    await page.press('Go to scene 20')
    await page.send('Input.dispatchMouseEvent', { type: 'mouseWheel', x: width / 2, y: height - 100, deltaX: 0, deltaY })
    await page.frames(30)
    await page.resize(deltaY < 0 ? width : width + 150, height)
    await assert.rejects(expectInView(page, 20, 1), /is hidden/)
  }
}

await withPage(async page => {
  await testExamples(page)
  for (const [width, height] of [[1440, 900], [1024, 700], [390, 800]]) await testDrawnPresses(page, width, height)
})
