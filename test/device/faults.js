// Each of the page's checks returns a list of what's wrong with how it fits the window.
{
  // Boxes may be out by a rounding.
  const slack = 0.1

  const nameOf = it => it.ariaLabel ?? (it.classList[0] || it.textContent)
  const boxOf = it => it.getBoundingClientRect()
  const windowBox = () => new DOMRect(0, 0, innerWidth, innerHeight)

  const overlaps = (one, other) =>
    Math.min(one.right, other.right) - Math.max(one.left, other.left) > slack &&
    Math.min(one.bottom, other.bottom) - Math.max(one.top, other.top) > slack

  const holds = (outer, inner) =>
    inner.left > outer.left - slack && inner.right < outer.right + slack &&
    inner.top > outer.top - slack && inner.bottom < outer.bottom + slack

  // The boxes of an element's pictures and lines of text, which may spill out of its own.
  function contentsOf(element) {
    const boxes = [...element.querySelectorAll("svg, canvas")].map(boxOf)
    const texts = document.createTreeWalker(element, NodeFilter.SHOW_TEXT)
    while (texts.nextNode()) {
      const range = new Range()
      range.selectNode(texts.currentNode)
      boxes.push(...range.getClientRects())
    }

    return boxes.filter(box => box.width > 0)
  }

  // Each part has to be within the bounds, hold all that's in it, and overlap no other.
  function faultsAmong(parts, bounds) {
    return parts.flatMap((part, at) => [
      !holds(bounds, boxOf(part)) && `${nameOf(part)} is cut off`,
      !contentsOf(part).every(box => holds(boxOf(part), box)) && `${nameOf(part)} spills over`,
      ...parts.slice(0, at).map(other => overlaps(boxOf(part), boxOf(other)) && `${nameOf(part)} overlaps ${nameOf(other)}`),
    ])
  }

  function found(list) {
    for (const animation of document.getAnimations()) animation.finish()
    return list().filter(Boolean)
  }

  window.faultsInTheGame = () => found(() => {
    const parts = all(".hud .glass, .looking-glass, .toast")
    const middleQuarter = new DOMRect(innerWidth * 0.375, innerHeight * 0.375, innerWidth / 4, innerHeight / 4)
    return [
      parts.length !== 10 && "a part is missing",
      ...faultsAmong(parts, windowBox()),
      boxOf(one(".looking-glass canvas")).width < 140 && "the glass is too narrow",
      overlaps(boxOf(one(".looking-glass")), middleQuarter) && "the mirror hides the center",
    ]
  })

  // Captions all have one width and one place, so the tallest covers whatever any other would.
  window.faultsWithAnyWords = (captions, goals) => {
    const caption = one(".toast > span")
    const heights = captions.map(text => ((caption.textContent = text), boxOf(caption).height))
    caption.textContent = captions[heights.indexOf(Math.max(...heights))]
    one(".progress [role=timer]").textContent = "100:00"
    const faults = goals.flatMap(goal => ((one(".progress [role=status]").textContent = goal), faultsInTheGame()))
    return [...new Set(faults)]
  }

  const scrollsSideways = element => element.scrollWidth > element.clientWidth
  const widened = (box, by) => new DOMRect(box.x - by, box.y, box.width + 2 * by, box.height)

  window.faultsInTheReplay = () => found(() => {
    const figures = all(".figures > div").map(figure => contentsOf(figure).map(box => widened(box, 8)))
    const isCrowded = (one, other) => one !== other && one.some(box => other.some(it => overlaps(box, it)))
    return [
      all("html, .replay").some(scrollsSideways) && "it scrolls sideways",
      ...faultsAmong(all(".replay :is(canvas, .figures, .transport, .again button)"), new DOMRect(0, 0, innerWidth, 1e6)),
      ...faultsAmong(all(".transport :is(button, input, span)"), boxOf(one(".transport"))),
      figures.some(figure => figures.some(other => isCrowded(figure, other))) && "the figures run together",
    ]
  })

  // Buttons are lined up if those in a row are as tall as each other, and all rows have the same ends.
  function areLinedUp(boxes) {
    const rows = [...Map.groupBy(boxes, box => Math.round(box.top)).values()]
    const areAlike = lengths => Math.max(...lengths) - Math.min(...lengths) < slack
    return rows.every(row => areAlike(row.map(box => box.height)))
      && areAlike(rows.map(row => row[0].left))
      && areAlike(rows.map(row => row.at(-1).right))
  }

  // It opens the dialog afresh, and leaves it closed.
  window.faultsInThePause = async () => {
    await click("[aria-label=Pause]")
    const faults = found(() => {
      const [dialog, buttons] = [one("dialog"), all("dialog button")]
      const atFirst = [
        !holds(windowBox(), boxOf(dialog)) && "the dialog is cut off",
        scrollsSideways(dialog) && "it scrolls sideways",
        ...faultsAmong([one("h2"), ...buttons], boxOf(dialog)),
        boxOf(one("h2")).bottom > boxOf(one("footer")).top && "the heading is hidden",
        boxOf(one("footer")).top < innerHeight / 2 && "the buttons leave the tips no room",
        boxOf(one("footer")).bottom < boxOf(dialog).bottom - 2 && "there's a gap under the buttons",
        !areLinedUp(buttons.map(boxOf)) && "the buttons are ragged",
      ]
      dialog.scrollTop = dialog.scrollHeight
      const isHidden = tip => boxOf(tip).bottom > boxOf(one("footer")).top + slack
      return [...atFirst, all("dialog :is(li, p, dl)").some(isHidden) && "a tip can't be reached"]
    })
    await click("dialog .primary")
    return faults
  }
}
