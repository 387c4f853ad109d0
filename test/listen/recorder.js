// Plays the page in a frame, and records all that reaches its speakers. The page's clock follows
// the recording's, and its random numbers come from a seed, so a session is the same every time.

// Time passes in ticks of a tenth of a second, each with one frame. A tick is a whole number of the
// blocks of 128 samples in which a browser makes sound.
const tickMs = 100
const tickSamples = 3200

export function randomNumbers(seed) {
  return () => {
    seed = (seed + 0x9e3779b9) | 0
    const mixed = Math.imul(seed ^ (seed >>> 16), 0x21f0aaad)
    return (Math.imul(mixed ^ (mixed >>> 15), 0x735a2d97) >>> 0) / 2 ** 32
  }
}

class Session {
  tick = 0
  timers = new Map()
  lastTimer = 0

  constructor(seed, mostTicks) {
    this.random = randomNumbers(seed)
    this.audio = new OfflineAudioContext(2, mostTicks * tickSamples, (tickSamples * 1000) / tickMs)
  }

  // This runs before the page's own script.
  rig(page) {
    const { audio, random } = this
    const now = () => this.tick * tickMs
    this.page = page
    page.AudioContext = function () { return audio }
    page.Math.random = random
    page.crypto.getRandomValues = array => {
      const bytes = new Uint8Array(array.buffer, array.byteOffset, array.byteLength)
      bytes.set(bytes.map(() => random() * 256))
      return array
    }

    page.performance.now = now
    Object.defineProperty(page.Event.prototype, "timeStamp", { get: now })
    page.setTimeout = (run, ms = 0) => {
      this.timers.set(++this.lastTimer, { run, due: now() + ms })
      return this.lastTimer
    }
    page.requestAnimationFrame = run => page.setTimeout(() => run(now()), tickMs)
    page.clearTimeout = page.cancelAnimationFrame = id => this.timers.delete(id)

    // Painting would take most of the time.
    page.CanvasRenderingContext2D.prototype.fill = () => {}
    page.CanvasRenderingContext2D.prototype.fillRect = () => {}
  }

  async wait(ticks) {
    for (let left = ticks; left > 0; left--) {
      // The browser rounds this time up to a block's end.
      const reached = this.audio.suspend(((this.tick + 1) * tickSamples - 1) / this.audio.sampleRate)
      this.runAudio()
      await reached
      this.tick++
      for (const [id, { run, due }] of [...this.timers]) {
        if (due <= this.tick * tickMs && this.timers.delete(id)) await settled(run)
      }
    }
  }

  runAudio() {
    if (this.recording) this.audio.resume()
    else this.recording = this.audio.startRendering()
  }

  find(selector) { return this.page.document.querySelector(selector) }

  send(selector, kind, name, details) {
    const event = new this.page[kind](name, { bubbles: true, cancelable: true, ...details })
    return settled(() => this.find(selector).dispatchEvent(event))
  }

  hold(key, isDown) {
    const code = key === " " ? "Space" : `Key${key.toUpperCase()}`
    return this.send(this.find("dialog") ? "dialog" : "main", "KeyboardEvent", isDown ? "keydown" : "keyup", { key, code })
  }

  async press(key) {
    await this.hold(key, true)
    await this.hold(key, false)
  }

  pressButton(label) { return this.send(`[aria-label="${label}"]`, "PointerEvent", "pointerdown") }

  // The page hears this window's writes as it would another tab's.
  async switchInAnotherTab() {
    const heard = new Promise(done => this.page.addEventListener("storage", done, { once: true }))
    localStorage.muted = localStorage.muted !== "true"
    await heard
    await settled(() => {})
  }
}

// Does something, and lets the page finish answering it.
function settled(act) {
  act()
  return scheduler.postTask(() => {})
}

// Enters a small maze and takes the steps. Returns a function that gives both ears' samples from
// one tick up to another.
export async function record({ seed, mostTicks, isMuted = false, maze = 4, isHaunted = false }, steps) {
  localStorage.muted = isMuted
  const session = new Session(seed, mostTicks)
  const frame = Object.assign(document.createElement("iframe"), { src: `/?maze=${maze}` })
  frame.rig = page => session.rig(page)
  await new Promise(loaded => (document.body.appendChild(frame).onload = loaded))
  while (!session.find(".enter")) await settled(() => {})
  await session.send(".sizes button", "MouseEvent", "click")
  if (isHaunted) await session.send(".haunted input", "MouseEvent", "click")
  await session.send(".enter", "MouseEvent", "click")
  await steps(session).finally(() => frame.remove())

  session.runAudio()
  const recording = await session.recording
  return (from, to) =>
    [0, 1].flatMap(ear => [...recording.getChannelData(ear).subarray(from * tickSamples, to * tickSamples)])
}
