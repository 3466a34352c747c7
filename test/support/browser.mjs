// Opens the built site in Chromium, which draws its frames in real time, as it does for a person.
import { spawn } from 'node:child_process'
import { once } from 'node:events'
import fs from 'node:fs'
import http from 'node:http'
import os from 'node:os'
import path from 'node:path'
import { setTimeout as sleep } from 'node:timers/promises'

const types = { '.html': 'text/html', '.js': 'text/javascript', '.css': 'text/css', '.svg': 'image/svg+xml' }

export async function withPage(steps) {
  const server = http.createServer((request, response) => {
    const file = path.join(process.env.SITE, request.url === '/' ? 'index.html' : request.url)
    fs.readFile(file, (error, bytes) => {
      response.writeHead(error ? 404 : 200, { 'content-type': types[path.extname(file)] ?? 'text/plain' })
      response.end(bytes)
    })
  })
  await once(server.listen(0, '127.0.0.1'), 'listening')

  const profile = fs.mkdtempSync(path.join(os.tmpdir(), 'lined-script-'))
  const chromium = spawn(
    process.env.CHROME ?? process.env.CHROME_PATH ?? 'chromium',
    // Chromium's own sandbox doesn't start as root, and it's only shown this site.
    ['--headless', '--no-sandbox', '--remote-debugging-pipe', `--user-data-dir=${profile}`],
    { stdio: ['ignore', 'ignore', 'ignore', 'pipe', 'pipe'], timeout: 300_000 },
  )
  const exited = once(chromium, 'exit')
  const send = connect(chromium)
  try {
    const { targetId } = await send('Target.createTarget', { url: 'about:blank' })
    const { sessionId } = await send('Target.attachToTarget', { targetId, flatten: true })
    const address = `http://127.0.0.1:${server.address().port}/`
    await steps(new Page((method, params) => send(method, params, sessionId), address))
  } finally {
    server.close()
    send('Browser.close').catch(() => {})
    await exited
    fs.rmSync(profile, { recursive: true, force: true, maxRetries: 10 })
  }
}

// The DevTools protocol is JSON, with a zero byte after each message.
function connect(chromium) {
  const waiting = new Map()
  let unread = ''
  chromium.stdio[4].setEncoding('utf8').on('data', text => {
    const messages = (unread + text).split('\0')
    unread = messages.pop()
    for (const reply of messages.map(message => JSON.parse(message))) waiting.get(reply.id)?.(reply)
  })
  chromium.on('exit', () => waiting.forEach(answer => answer({ error: { message: 'Chromium ended' } })))
  return (method, params, sessionId) => new Promise((resolve, reject) => {
    const id = waiting.size + 1
    waiting.set(id, reply => reply.error ? reject(Error(reply.error.message)) : resolve(reply.result))
    chromium.stdio[3].write(`${JSON.stringify({ id, method, params, sessionId })}\0`)
  })
}

class Page {
  constructor(send, address) { Object.assign(this, { send, address }) }

  // Runs a function in the page.
  async run(code, ...values) {
    const expression = `(${code})(...${JSON.stringify(values)})`
    const reply = await this.send('Runtime.evaluate', { expression, returnByValue: true, awaitPromise: true })
    if (reply.exceptionDetails) throw Error(reply.exceptionDetails.exception.description)
    return reply.result.value
  }

  async until(code, ...values) {
    for (let tries = 0; tries < 1000; tries++) {
      const found = await this.run(code, ...values).catch(() => null)
      if (found) return found
      await sleep(20)
    }
    throw Error(`gave up waiting, with ${JSON.stringify(values)}, for ${code}`)
  }

  // Waits by frames and not by the clock, so that a slow machine is given longer.
  frames(count = 12) {
    return this.run(async count => { while (count--) await new Promise(requestAnimationFrame) }, count)
  }

  async resize(width, height) {
    await this.send('Emulation.setDeviceMetricsOverride', { width, height, deviceScaleFactor: 1, mobile: false })
    await this.frames()
  }

  async load() {
    await this.run(() => { window.isStale = true })
    await this.send('Page.navigate', { url: this.address })
    await this.until(() => !window.isStale && document.querySelector('.script-sheet') !== null)
  }

  // Presses the control that has this name once, with the mouse.
  async press(name) {
    const point = await this.until(name => {
      const control = [...document.querySelectorAll('button, summary, label')].findLast(each =>
        (each.ariaLabel ?? each.textContent.trim()) === name && each.checkVisibility())
      control.scrollIntoView({ block: 'nearest', inline: 'nearest' })
      const box = control.getBoundingClientRect()
      const point = { x: box.x + box.width / 2, y: box.y + box.height / 2 }
      return control.contains(document.elementFromPoint(point.x, point.y)) && !control.disabled && point
    }, name)
    for (const type of ['mousePressed', 'mouseReleased']) {
      await this.send('Input.dispatchMouseEvent', { type, ...point, button: 'left', clickCount: 1 })
    }
    await this.frames()
  }
}
