// What she hears. Times are in ticks, which are tenths of a second.
import { randomNumbers, record } from "./recorder.js"

// listen.py runs these, by their titles.
export const tests = new Map()
const test = (title, body) => tests.set(title, body)

function expect(isTrue, complaint) {
  if (!isTrue) throw new Error(complaint)
}

const peak = samples => samples.reduce((most, sample) => Math.max(most, Math.abs(sample)), 0)

// A browser may add up sounds in any order, so the last bits of a sample can differ.
const isSame = (one, other) => peak(one.map((sample, at) => sample - other[at])) < 1e-6

// With this seed the night begins with a gust, and makes no other noise from tick 20 to tick 24.
const gusty = { seed: 4, mostTicks: 40 }

test("M cuts a gust off for good, and the next post is as loud as ever", async () => {
  const post = async session => {
    await session.wait(22 - session.tick)
    await session.press(" ")
    await session.wait(2)
  }
  const night = await record(gusty, session => session.wait(24))
  const usual = await record(gusty, post)
  const heard = await record(gusty, async session => {
    await session.wait(10)
    await session.press("m")
    await session.wait(10)
    await session.press("m")
    await post(session)
  })

  expect(peak(heard(8, 9)) > peak(heard(3, 4)), "no gust is rising")
  expect(peak(heard(11, 20)) === 0, "there's sound while it's off")
  expect(peak(heard(20, 22)) === 0, "the gust came back")
  const background = night(22, 24)
  const usualPost = usual(22, 24).map((sample, at) => sample - background[at])
  expect(peak(usualPost) > 0.2 && isSame(heard(22, 24), usualPost), "the post isn't as usual")
})

// Walks and turns at random, and stops in the frame in which she finds the third lantern.
async function findTheLanterns(session) {
  const random = randomNumbers(1)
  await session.hold("w", true)
  while (!session.find(".lantern.on:nth-child(3)")) {
    if (session.tick % 5 === 0) {
      await session.hold("a", random() < 0.3)
      await session.hold("d", random() < 0.3)
    }

    await session.wait(1)
  }
}

test("Sound, pressed in the first note of the third lantern's chime, stops the rest", async () => {
  let found
  const heard = await record({ seed: 1, mostTicks: 3000 }, async session => {
    await findTheLanterns(session)
    found = session.tick
    await session.wait(1)
    await session.pressButton("Sound")
    await session.wait(30)
  })

  expect(peak(heard(found, found + 1)) > 0.1, "there's no first note")
  expect(peak(heard(found + 2, found + 31)) === 0, "there's sound while it's off")
})

// This wins the Patch of maze 4.
const winningRoute =
  "wwwwwwwwwwaaaqqwwaaaaqqqwddeewwwddddeeewwwewwwwwwwwwdddeewwewwwwwwwwewwwwwwwwqdddeewewewwww" +
  "waaaaaaaaaaaddddddddddddddddddddddeeaaaqqwaaewwwwwwaaaqqwqddeewwwaqqqwaaaqqqwddewwewwwe"

test("M in the replay cuts off the winning chime, and M in a pause brings the sound back", async () => {
  const isOn = (session, screen) => session.find(`${screen} .sound`).ariaPressed === "true"
  let off
  const heard = await record({ seed: 1, mostTicks: 230 }, async session => {
    await session.follow(winningRoute)
    expect(session.find("h1")?.textContent === "You’re out!" && isOn(session, ".replay"), "she hasn't won")
    off = session.tick
    await session.press("m")
    expect(!isOn(session, ".replay"), "the replay's button shows that it's on")
    await session.wait(30)

    await session.click(".again .glass")
    await session.pressButton("Pause")
    await session.press("m")
    expect(isOn(session, "dialog"), "the dialog's button shows that it's off")
    await session.click("dialog .primary")
    await session.pressButton("Post scarecrow")
    await session.wait(2)
  })

  expect(peak(heard(off - 1, off)) > 0.1, "there's no chime")
  expect(peak(heard(off + 1, off + 30)) === 0, "there's sound while it's off")
  expect(peak(heard(off + 30, off + 32)) > 0.2, "the sound isn't back")
})

// She finds a lantern, and waits with her back to a Husk that comes from her right. It steps at
// ticks 51, 58, 65 and 72, and from 65 it's near. This returns what the haunting adds to the sound.
async function recordHusk(steps) {
  const recordings = []
  for (const isHaunted of [true, false]) {
    recordings.push(await record({ seed: 1, mostTicks: 110, maze: 21, isHaunted }, async session => {
      await session.follow(routeToALantern)
      await steps(session)
    }))
  }

  return (from, to) => {
    const [haunted, plain] = recordings.map(heard => heard(from, to))
    const added = haunted.map((sample, at) => sample - plain[at])
    return { left: peak(added.slice(0, added.length / 2)), right: peak(added.slice(added.length / 2)) }
  }
}

test("she hears each step from its side, and a heartbeat until she looks at the Husk", async () => {
  const heard = await recordHusk(async session => {
    await session.wait(77 - session.tick)
    await session.press("t")
    await session.wait(30)
  })

  const isSilent = ({ left, right }) => left + right < 1e-6
  expect(isSilent(heard(0, 51)) && isSilent(heard(54, 58)) && isSilent(heard(61, 65)), "there's an extra sound")
  const [far, near] = [heard(51, 52), heard(58, 59)]
  expect(far.right > 0.05 && near.right > far.right * 1.2, "a nearer step isn't louder")
  expect([far, near].every(step => step.right > step.left * 1.2), "a step isn't on her right")

  // No step is sounding during these two beats.
  for (const beat of [heard(71, 72), heard(77, 78)]) {
    expect(beat.left > 0.1 && Math.abs(beat.left - beat.right) < 1e-6, "a heartbeat is missing")
  }
  expect(isSilent(heard(81, 107)), "her heart still beats while she looks at it")
})

const switches = {
  "the key": session => session.press("m"),
  "the button": session => session.pressButton("Sound"),
  "another tab": session => session.switchInAnotherTab(),
  "the key, with the storage full": session => {
    session.page.Storage.prototype.setItem = () => { throw new DOMException("", "QuotaExceededError") }
    return session.press("m")
  },
}

// She walks about, posting and picking up scarecrows, and flips the switch at these ticks.
function recordRomp({ seed, isMuted, flips, flip }) {
  const random = randomNumbers(seed)
  return record({ seed, isMuted, mostTicks: 141 }, async session => {
    await session.hold("w", true)
    while (session.tick < 140) {
      if (random() < 0.5) await session.press(" fft"[Math.floor(random() * 4)])
      for (const tick of flips) if (tick === session.tick) await flip(session)
      await session.wait(1)
    }
  })
}

for (const [way, flip] of Object.entries(switches)) {
  test(`by ${way}, she hears just what began since the sound was last switched on`, async () => {
    // The shorter breaks are over before a sound could fade.
    for (const [seed, length] of [0, 1, 2, 7, 20].entries()) {
      const random = randomNumbers(seed + way.length)
      const [first, second] = [0, 30].map(from => from + Math.floor(random() * 10))
      const flips = [first, first + length, second, second + length]
      const heard = await recordRomp({ seed, flips, flip })

      for (const [off, on, end] of [flips.slice(0, 3), [...flips.slice(2), 140]]) {
        const afresh = await recordRomp({ seed, isMuted: true, flips: [on], flip })
        expect(peak(afresh(0, on)) === 0, "a game that starts muted makes a sound")
        expect(peak(heard(off + 1, on)) === 0, `there's sound while it's off, with flips at ${flips}`)
        expect(isSame(heard(off + 1, end), afresh(off + 1, end)), `a sound outlasts flips at ${flips}`)
      }

      // By now even a gust that was cut off would have ended.
      const usual = (await recordRomp({ seed, flips: [] }))(130, 140)
      expect(peak(usual) > 0 && isSame(heard(130, 140), usual), "it isn't as loud as ever")
    }
  })
}
