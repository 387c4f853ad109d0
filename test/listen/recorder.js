// Plays the page in a frame, and records all that reaches its speakers. The page's clock follows
// the recording's, and its random numbers come from a seed, so a session is the same every time.

// Time passes in ticks of a tenth of a second, each with one frame. A tick is a whole number of the
// blocks of 128 samples in which a browser makes sound.
const tickMs = 100
const tickSamples = 3200

export function randomNumbers(seed) {
  return () => {
    seed = (seed + 0x9e3779b9) | 0
    const mixed = Math.imul(seed ^ (seed >>> 16), 0x21f0aaad)
    return (Math.imul(mixed ^ (mixed >>> 15), 0x735a2d97) >>> 0) / 2 ** 32
  }
}

class Session {
  tick = 0

  constructor(seed, mostTicks) {
    this.random = randomNumbers(seed)
    this.audio = new OfflineAudioContext(2, mostTicks * tickSamples, (tickSamples * 1000) / tickMs)
  }

  // This runs after device/rig.js, and before the page's own script.
  prepare(page) {
    const { audio, random } = this
    this.page = page
    page.AudioContext = function () { return audio }
    page.Math.random = random
    page.crypto.getRandomValues = array => {
      const bytes = new Uint8Array(array.buffer, array.byteOffset, array.byteLength)
      bytes.set(bytes.map(() => random() * 256))
      return array
    }
  }

  async wait(ticks) {
    for (let left = ticks; left > 0; left--) {
      // The browser rounds this time up to a block's end.
      const reached = this.audio.suspend(((this.tick + 1) * tickSamples - 1) / this.audio.sampleRate)
      this.runAudio()
      await reached
      this.tick++
      await this.page.play(1)
    }
  }

  runAudio() {
    if (this.recording) this.audio.resume()
    else this.recording = this.audio.startRendering()
  }

  find(selector) { return this.page.one(selector) }
  click(selector) { return this.page.click(selector) }
  hold(key, isDown) { return this.page.hold(key, isDown) }
  follow(route) { return this.page.follow(route, () => this.wait(1)) }

  async press(key) {
    await this.hold(key, true)
    await this.hold(key, false)
  }

  pressButton(label) { return this.page.send(`[aria-label="${label}"]`, "PointerEvent", "pointerdown") }

  // The page hears this window's writes as it would another tab's.
  async switchInAnotherTab() {
    const heard = new Promise(done => this.page.addEventListener("storage", done, { once: true }))
    localStorage.muted = localStorage.muted !== "true"
    await heard
    await settled()
  }
}

// Enters a small maze and takes the steps. Returns a function that gives both ears' samples from
// one tick up to another.
export async function record({ seed, mostTicks, isMuted = false, maze = 4, isHaunted = false }, steps) {
  localStorage.muted = isMuted
  const session = new Session(seed, mostTicks)
  const frame = Object.assign(document.createElement("iframe"), { src: `/?maze=${maze}` })
  frame.prepare = page => session.prepare(page)
  await new Promise(loaded => (document.body.appendChild(frame).onload = loaded))
  while (!session.find(".enter")) await settled()
  await session.click(".sizes button")
  if (isHaunted) await session.click(".haunted input")
  await session.click(".enter")
  await steps(session).finally(() => frame.remove())

  session.runAudio()
  const recording = await session.recording
  return (from, to) =>
    [0, 1].flatMap(ear => [...recording.getChannelData(ear).subarray(from * tickSamples, to * tickSamples)])
}
