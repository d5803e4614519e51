// What's wrong with how a page's tables are drawn. test/risk_tables.py loads this.

function all(selector, within = document) {
  return [...within.querySelectorAll(selector)]
}

function widthIn(style, text) {
  const pen = new OffscreenCanvas(1, 1).getContext("2d")
  pen.font = `${style.fontWeight} ${style.fontSize} ${style.fontFamily}`
  return pen.measureText(text).width
}

// Each word that's drawn in an element, with a box for each piece of it.
function wordsIn(element) {
  const words = [], range = document.createRange()
  const walker = document.createTreeWalker(element, NodeFilter.SHOW_TEXT)
  for (let node; node = walker.nextNode();) {
    for (const match of node.data.matchAll(/[^\s\p{C}]+/gu)) {
      range.setStart(node, match.index)
      range.setEnd(node, match.index + match[0].length)
      const boxes = [...range.getClientRects()].filter(box => box.width > 0)
      if (boxes.length > 0) words.push({ text: match[0], boxes, style: getComputedStyle(node.parentElement) })
    }
  }
  return words
}

// Each word on more than one line, if it's a sum or no wider than "Unconfirmed", give or take a pixel.
function splitWords() {
  const mustBeWhole = ({ text, style }) => text.startsWith("$") || widthIn(style, text) <= widthIn(style, "Unconfirmed") + 1
  const isSplit = ({ boxes }) => boxes.at(-1).y - boxes[0].y > 8
  return all("table").flatMap(wordsIn).filter(word => isSplit(word) && mustBeWhole(word)).map(word => word.text)
}

// Each move whose arrow isn't after all of the first name, and just before the second.
function misleadingMoves() {
  return all("td .move").filter(move => {
    const words = wordsIn(move), at = words.findIndex(word => word.text == "→"), [arrow] = words[at].boxes
    const [from, to] = [words.slice(0, at), words.slice(at + 1)].map(name => name.flatMap(word => word.boxes))
    const isBesideEnd = to[0].top < arrow.bottom && arrow.top < to.at(-1).bottom
    return !(from.every(box => box.right <= arrow.left || box.bottom <= arrow.top)
      && to.every(box => box.left >= arrow.right) && isBesideEnd)
  }).map(move => move.textContent)
}

// Each cell that has a word outside it, or a word over another or over the cell's label on a card.
function crowdedCells() {
  const overlap = (a, b) => Math.min(a.right, b.right) - Math.max(a.left, b.left) > 1 && Math.abs(a.y - b.y) < 8
  return all("td").filter(cell => {
    const frame = cell.getBoundingClientRect(), boxes = wordsIn(cell).flatMap(word => word.boxes)
    const label = getComputedStyle(cell, "::before")
    const left = frame.left + (label.content.includes(cell.dataset.label) ? widthIn(label, cell.dataset.label) : 0)
    return boxes.some((box, index) => box.left < left - 1 || box.right > frame.right + 1 || box.bottom > frame.bottom + 1
      || boxes.slice(0, index).some(other => overlap(box, other)))
  }).map(cell => cell.textContent)
}

// The page, or each table or cell, if it has to be scrolled sideways or cuts something off.
function tooWide() {
  return all("html, .data-table, th, td").filter(it => it.scrollWidth > it.clientWidth).map(it => it.ariaLabel ?? it.tagName)
}

// Each cell or rung that has been dropped or made smaller to save room. A card leaves out an empty cell.
function shrunk() {
  const typeSize = element => parseFloat(getComputedStyle(element).fontSize)
  const isSmall = cell => wordsIn(cell).length == 0 || typeSize(cell) < typeSize(document.body)
  const cells = all("td").filter(cell => cell.textContent != "" && isSmall(cell))
  return [...cells, ...all("td .rung").filter(rung => rung.offsetWidth < 8)].map(it => it.closest("td").dataset.label)
}

function faults() {
  const checks = [splitWords, misleadingMoves, crowdedCells, tooWide, shrunk]
  return checks.map(check => [check.name, check()]).filter(([, found]) => found.length > 0)
}

// A column's heading is wider while the table is sorted by it.
function sortEachTable(choice) {
  for (const select of all("select[aria-label='Sort by']")) {
    select.selectedIndex = choice % select.length
    select.dispatchEvent(new Event("change", { bubbles: true }))
  }
}
