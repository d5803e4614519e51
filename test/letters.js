// Where Chromium has put each letter on the page. test/typed_text.py loads this.

// The letters that can be seen in an element, in the order that they're written.
function lettersIn(element) {
  const letters = [], range = document.createRange()
  const walker = document.createTreeWalker(element, NodeFilter.SHOW_TEXT)
  for (let node; node = walker.nextNode();) {
    for (const match of node.data.matchAll(/[^\s\p{C}\p{M}]/gu)) {
      range.setStart(node, match.index)
      range.setEnd(node, match.index + match[0].length)
      const box = range.getBoundingClientRect()
      if (box.width > 0) letters.push({ text: match[0], x: box.x, y: box.y + box.height / 2, parent: node.parentElement })
    }
  }
  return letters
}

// From left to right, a line at a time.
function asDrawn(letters) {
  const isSameLine = (a, b) => Math.abs(a.y - b.y) < 8
  return letters.toSorted((a, b) => isSameLine(a, b) ? a.x - b.x : a.y - b.y).map(it => it.text).join("")
}

// Each paragraph, cell or other block whose letters aren't drawn in the order that they're written.
function turnedAround() {
  const isInLine = element => [element, element.parentElement].some(it => getComputedStyle(it).display.startsWith("inline"))
  const blockOf = element => isInLine(element) ? blockOf(element.parentElement) : element

  // A table puts a heading's place in the sort before its words. Nobody types those.
  const blocks = Map.groupBy(lettersIn(document.body).filter(it => !it.parent.closest("th")), letter => blockOf(letter.parent))
  return [...blocks.values()].filter(letters => asDrawn(letters) != letters.map(it => it.text).join("")).map(asDrawn)
}

// The browser draws the title and a select's options itself, and a tooltip only under the pointer.
function layOutTheRest() {
  const all = selector => [...document.querySelectorAll(selector)]
  for (const text of [document.title, ...all("option").map(it => it.text), ...all("[data-tip]").map(it => it.dataset.tip)]) {
    document.body.appendChild(document.createElement("p")).append(text)
  }
}

// Each text whose ink is far taller than its line, and isn't cut off, so that it covers other lines.
function tooTall() {
  const pen = new OffscreenCanvas(1, 1).getContext("2d")
  pen.font = `100px ${getComputedStyle(document.body).fontFamily}`
  const height = ink => ink.actualBoundingBoxAscent + ink.actualBoundingBoxDescent
  return [...new Set(lettersIn(document.body).map(it => it.parent))]
    .filter(element => getComputedStyle(element).overflowY == "visible")
    .flatMap(element => [...element.childNodes].map(node => node.data ?? ""))
    .filter(text => height(pen.measureText(text)) > 200)
}
