"""Reads the pixels of the marks' canvas, and of screenshots."""

from chromium import COLUMNS, ROWS

READ_MARKS = """(columns, rows, channel, threshold) => {
  const canvas = document.querySelector('#marks'), size = canvas.width / columns
  const { data } = canvas.getContext('2d').getImageData(0, 0, canvas.width, canvas.height)
  const cells = Array.from({ length: columns * rows }, (_, i) => [i % columns, Math.floor(i / columns)])
  return cells.filter(([x, y]) => data[4 * size * ((y + 0.5) * canvas.width + x + 0.5) + channel] > threshold)
}"""

BLUE, ALPHA = 2, 3

# `pixelsOf` gives the bytes of whatever `draw` puts on a blank canvas.
PICTURE_TOOLS = """
  const decode = screenshot => createImageBitmap(new Blob([Uint8Array.from(atob(screenshot), it => it.charCodeAt(0))]))
  const pixelsOf = (width, height, draw) => {
    const pen = new OffscreenCanvas(width, height).getContext('2d', { willReadFrequently: true })
    draw(pen)
    return pen.getImageData(0, 0, width, height).data
  }
"""


def marked_cells(tab, channel, threshold):
    """Each (column, row) whose middle has more than this in one channel of the marks."""
    tab.settle()
    return {tuple(cell) for cell in tab.call(READ_MARKS, COLUMNS, ROWS, channel, threshold)}


def painted_cells(tab):
    """It's for before the reveal, when the only marks are paint."""
    return marked_cells(tab, ALPHA, 0)


def missed_cells(tab):
    """It's for a verdict, which has the figure's unpainted cells in blue."""
    return marked_cells(tab, BLUE, 200)


def screenshot(tab):
    tab.settle()
    return tab.send("Page.captureScreenshot", optimizeForSpeed=True)["data"]


def call_with_picture_tools(tab, function, *arguments):
    """Calls a function in the page, which may use `decode` and `pixelsOf`."""
    return tab.call(f"(...all) => {{ {PICTURE_TOOLS}; return ({function})(...all) }}", *arguments)
