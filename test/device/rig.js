// This runs before the page's own script, and stops its clock, frames and timers until a test plays them.
{
  const nextPicture = requestAnimationFrame.bind(window)
  const timers = new Map()
  let [now, lastTimer] = [0, 0]

  performance.now = () => now
  Object.defineProperty(Event.prototype, "timeStamp", { get: () => now })
  window.setTimeout = (run, ms = 0) => {
    timers.set(++lastTimer, { run, due: now + ms })
    return lastTimer
  }
  window.requestAnimationFrame = run => setTimeout(() => run(now), 100)
  window.clearTimeout = window.cancelAnimationFrame = id => timers.delete(id)

  // Painting would take most of the time.
  CanvasRenderingContext2D.prototype.fill = CanvasRenderingContext2D.prototype.fillRect = () => {}

  // Lets the page finish answering whatever has just happened.
  window.settled = () => scheduler.postTask(() => {})

  // Each frame is a tenth of a second.
  window.play = async frames => {
    for (let left = frames; left > 0; left--) {
      now += 100
      for (const [id, { run, due }] of [...timers]) {
        if (due > now || !timers.delete(id)) continue
        run()
        await settled()
      }
    }
  }

  window.drawn = () => new Promise(done => nextPicture(() => nextPicture(done)))
  window.one = selector => document.querySelector(selector)
  window.all = selector => [...document.querySelectorAll(selector)].filter(it => it.checkVisibility())
  window.hasFont = name => new FontFace("wanted", `local("${name}")`).load().then(() => true, () => false)

  window.click = async selector => {
    one(selector).click()
    await settled()
    for (const animation of document.getAnimations()) animation.finish()
  }

  window.send = (selector, kind, name, details) => {
    one(selector).dispatchEvent(new window[kind](name, { bubbles: true, cancelable: true, ...details }))
    return settled()
  }

  window.hold = (key, isDown) => {
    const code = key === " " ? "Space" : `Key${key.toUpperCase()}`
    return send(one("dialog") ? "dialog" : "main", "KeyboardEvent", isDown ? "keydown" : "keyup", { key, code })
  }

  // A route is the autopilot's. Each letter is a frame's key, where q is w with a, and e is w with d.
  window.follow = async (route, playFrame = () => play(1)) => {
    // The page's first frame only starts its clock.
    await playFrame()
    for (const letter of `${route}.`) {
      await hold("w", "qwe".includes(letter))
      await hold("a", "qa".includes(letter))
      await hold("d", "ed".includes(letter))
      await playFrame()
    }
  }

  // In the Patch of maze 21, this leads two cells north and two west.
  window.routeToALantern = "wwwwwwwwwwaaaqqwwqwwwww"

  // A test that opens the page in a frame can fake more of it.
  frameElement?.prepare(window)
}
