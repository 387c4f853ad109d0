// What she hears. Times are in ticks, which are tenths of a second.
import { randomNumbers, record } from "./recorder.js"

const failures = {}

async function test(title, body) {
  failures[title] = await body().then(() => null, error => `${error}`)
}

function expect(isTrue, complaint) {
  if (!isTrue) throw new Error(complaint)
}

const peak = samples => samples.reduce((most, sample) => Math.max(most, Math.abs(sample)), 0)

// A browser may add up sounds in any order, so the last bits of a sample can differ.
const isSame = (one, other) => peak(one.map((sample, at) => sample - other[at])) < 1e-6

// With this seed the night begins with a gust, and makes no other noise from tick 20 to tick 24.
const gusty = { seed: 4, mostTicks: 40 }

await test("M cuts a gust off for good, and the next post is as loud as ever", async () => {
  const post = async session => {
    await session.wait(22 - session.tick)
    await session.press(" ")
    await session.wait(2)
  }
  const night = await record(gusty, session => session.wait(24))
  const usual = await record(gusty, post)
  const heard = await record(gusty, async session => {
    await session.wait(10)
    await session.press("m")
    await session.wait(10)
    await session.press("m")
    await post(session)
  })

  expect(peak(heard(8, 9)) > peak(heard(3, 4)), "no gust is rising")
  expect(peak(heard(11, 20)) === 0, "there's sound while it's off")
  expect(peak(heard(20, 22)) === 0, "the gust came back")
  const background = night(22, 24)
  const usualPost = usual(22, 24).map((sample, at) => sample - background[at])
  expect(peak(usualPost) > 0.2 && isSame(heard(22, 24), usualPost), "the post isn't as usual")
})

// Walks and turns at random, and stops in the frame in which she finds the third lantern.
async function findTheLanterns(session) {
  const random = randomNumbers(1)
  await session.hold("w", true)
  while (!session.find(".lantern.on:nth-child(3)")) {
    if (session.tick % 5 === 0) {
      await session.hold("a", random() < 0.3)
      await session.hold("d", random() < 0.3)
    }

    await session.wait(1)
  }
}

await test("Sound, pressed in the first note of the third lantern's chime, stops the rest", async () => {
  let found
  const heard = await record({ seed: 1, mostTicks: 3000 }, async session => {
    await findTheLanterns(session)
    found = session.tick
    await session.wait(1)
    await session.pressButton("Sound")
    await session.wait(30)
  })

  expect(peak(heard(found, found + 1)) > 0.1, "there's no first note")
  expect(peak(heard(found + 2, found + 31)) === 0, "there's sound while it's off")
})

const switches = {
  "the key": session => session.press("m"),
  "the button": session => session.pressButton("Sound"),
  "another tab": session => session.switchInAnotherTab(),
  "the key, with the storage full": session => {
    session.page.Storage.prototype.setItem = () => { throw new DOMException("", "QuotaExceededError") }
    return session.press("m")
  },
}

// She walks about, posting and picking up scarecrows, and flips the switch at these ticks.
function recordRomp({ seed, isMuted, flips, flip }) {
  const random = randomNumbers(seed)
  return record({ seed, isMuted, mostTicks: 141 }, async session => {
    await session.hold("w", true)
    while (session.tick < 140) {
      if (random() < 0.5) await session.press(" fft"[Math.floor(random() * 4)])
      for (const tick of flips) if (tick === session.tick) await flip(session)
      await session.wait(1)
    }
  })
}

for (const [way, flip] of Object.entries(switches)) {
  await test(`by ${way}, she hears just what began since the sound was last switched on`, async () => {
    // The shorter breaks are over before a sound could fade.
    for (const [seed, length] of [0, 1, 2, 7, 20].entries()) {
      const random = randomNumbers(seed + way.length)
      const [first, second] = [0, 30].map(from => from + Math.floor(random() * 10))
      const flips = [first, first + length, second, second + length]
      const heard = await recordRomp({ seed, flips, flip })

      for (const [off, on, end] of [flips.slice(0, 3), [...flips.slice(2), 140]]) {
        const afresh = await recordRomp({ seed, isMuted: true, flips: [on], flip })
        expect(peak(afresh(0, on)) === 0, "a game that starts muted makes a sound")
        expect(peak(heard(off + 1, on)) === 0, `there's sound while it's off, with flips at ${flips}`)
        expect(isSame(heard(off + 1, end), afresh(off + 1, end)), `a sound outlasts flips at ${flips}`)
      }

      // By now even a gust that was cut off would have ended.
      const usual = (await recordRomp({ seed, flips: [] }))(130, 140)
      expect(peak(usual) > 0 && isSame(heard(130, 140), usual), "it isn't as loud as ever")
    }
  })
}

await fetch("/", { method: "POST", body: JSON.stringify(failures) })
