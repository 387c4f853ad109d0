// This runs before the page's own script, and stops its frames and timers until a test plays them.
{
  const nextPicture = requestAnimationFrame.bind(window)
  const timers = new Map()
  let [now, lastTimer] = [0, 0]

  window.setTimeout = (run, ms = 0) => {
    timers.set(++lastTimer, { run, due: now + ms })
    return lastTimer
  }
  window.requestAnimationFrame = run => setTimeout(() => run(now), 100)
  window.clearTimeout = window.cancelAnimationFrame = id => timers.delete(id)

  // Painting would take most of the time.
  CanvasRenderingContext2D.prototype.fill = CanvasRenderingContext2D.prototype.fillRect = () => {}

  const settled = () => scheduler.postTask(() => {})

  window.play = async frames => {
    for (let left = frames; left > 0; left--) {
      now += 100
      for (const [id, { run, due }] of [...timers]) {
        if (due > now || !timers.delete(id)) continue
        run()
        await settled()
      }
    }
  }

  window.drawn = () => new Promise(done => nextPicture(() => nextPicture(done)))
  window.one = selector => document.querySelector(selector)
  window.all = selector => [...document.querySelectorAll(selector)].filter(it => it.checkVisibility())
  window.hasFont = name => new FontFace("wanted", `local("${name}")`).load().then(() => true, () => false)

  window.click = async selector => {
    one(selector).click()
    await settled()
    for (const animation of document.getAnimations()) animation.finish()
  }
}
