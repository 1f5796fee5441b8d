"""Measures the page with the browser's default font enlarged, which a page test can't do."""

USUAL_FONT, LARGE_FONTS = 16, [24, 32]

# Defines the functions that measure the page.
MEASURES = """{
  const all = selector => [...document.querySelectorAll(selector)]
  window.clearingBox = () => document.querySelector('#moss')?.getBoundingClientRect().toJSON()

  // Whether all of the clearing is in the window, with nothing over it.
  window.showsClearing = () => {
    const { left, top, width, height } = clearingBox(), steps = [0.05, 0.25, 0.5, 0.75, 0.95]
    const isBare = (x, y) => document.elementFromPoint(left + x * width, top + y * height)?.closest('.clearing')
    return left >= 0 && top >= 0 && left + width <= innerWidth && top + height <= innerHeight
      && steps.every(x => steps.every(y => isBare(x, y)))
  }

  // The texts that run into another. A line's box is taller than its letters.
  window.overlapping = selector => {
    const lines = all(selector).flatMap(it => [...it.childNodes]).flatMap(node => {
      if (node.nodeType != Node.TEXT_NODE || !node.data.trim()) return []
      const range = new Range()
      range.selectNode(node)
      return [...range.getClientRects()].filter(box => box.width > 0).map(({ left, right, top, height }) =>
        ({ node, left, right, top: top + 0.2 * height, bottom: top + 0.8 * height }))
    })
    const meet = (a, b) => a.left + 0.5 < b.right && b.left + 0.5 < a.right && a.top < b.bottom && b.top < a.bottom
    return lines.filter(a => lines.some(b => a.node != b.node && meet(a, b))).map(it => it.node.data)
  }

  window.scrollToButton = button => {
    const scroller = button.closest('dialog') ?? document.documentElement
    for (let y = 0; y < scroller.scrollHeight; y += 16) {
      scroller.scrollTo(0, y)
      const box = button.getBoundingClientRect()
      if (button.contains(document.elementFromPoint(box.x + box.width / 2, box.y + box.height / 2))) return true
    }
    return false
  }

  window.faults = () => {
    const scope = document.querySelector('dialog[open]') ? 'dialog' : '.app'
    const found = all(`${scope} button`).filter(it => !scrollToButton(it)).map(it => `${it.innerText} is out of reach`)
    for (const y of clearingBox() ? [0, 40, 1e5] : []) {
      scrollTo(0, y)
      if (!showsClearing()) found.push(`the clearing is hidden at a scroll of ${y}`)
    }

    // The main button may stick over the panel's text, until its own place is scrolled to.
    const stuck = all('.panel *').filter(it => getComputedStyle(it).position == 'sticky')
    for (const it of stuck) it.style.position = 'static'
    scrollTo(0, 0)
    found.push(...overlapping(`${scope} :not(.sr-only)`).map(text => `${text} runs into other text`))
    for (const it of stuck) it.style.position = ''

    const spilling = all('html, .bar, .panel, .box, dialog, button').filter(it => it.scrollWidth > it.clientWidth + 1)
    return [...found, ...spilling.map(it => `${it.localName}.${it.className} runs off its side`)]
  }
}"""


def set_font(tab, size):
    tab.send("Page.setFontSizes", fontSizes={"standard": size})


def add_measures(tab):
    tab.send("Page.enable")
    tab.send("Page.addScriptToEvaluateOnNewDocument", source=MEASURES)
