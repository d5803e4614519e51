// Where Chromium has put each letter on the page. test/typed_text.py loads this.

// The letters that can be seen in an element, in the order that they're written.
function lettersIn(element) {
  const letters = [], range = document.createRange()
  const walker = document.createTreeWalker(element, NodeFilter.SHOW_TEXT)
  for (let node; node = walker.nextNode();) {
    for (const match of node.data.matchAll(/[^\s\p{C}\p{M}]/gu)) {
      range.setStart(node, match.index)
      range.setEnd(node, match.index + match[0].length)
      const box = range.getBoundingClientRect()
      if (box.width > 0) letters.push({ text: match[0], x: box.x, y: box.y + box.height / 2, parent: node.parentElement })
    }
  }
  return letters
}

// From left to right, a line at a time.
function asDrawn(letters) {
  const isSameLine = (a, b) => Math.abs(a.y - b.y) < 8
  return letters.toSorted((a, b) => isSameLine(a, b) ? a.x - b.x : a.y - b.y).map(it => it.text).join("")
}
