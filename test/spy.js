// Runs in the page, before the page's own code. It notes each word that's painted on the canvas,
// and then paints each again alone, to learn which pixels are whose.
const spy = (() => {
  const Pen = CanvasRenderingContext2D.prototype
  const { clearRect, fillText, getImageData } = Pen
  const settings = [
    "font", "textAlign", "textBaseline", "direction", "textRendering", "letterSpacing", "fillStyle",
  ]
  const night = [0x22, 0x1d, 0x3a, 0xff]
  const faintestInk = 16

  // Each end of a word is kept clear on purpose, by this much at the font's size of 48.
  const airBeside = 3.4

  // The latest frame: its words, and the canvas as it was before the first of them.
  let words = [], backdrop

  // The canvas that was last saved, and what was painted on it, leaving out its title and legend.
  let print
  const isForPrint = (pen) =>
    !pen.canvas.isConnected && pen.canvas.width === 2800 && pen.font.startsWith("bold 48px")

  function copyOf(canvas) {
    const pen = new OffscreenCanvas(canvas.width, canvas.height).getContext("2d", {
      willReadFrequently: true,
    })
    pen.drawImage(canvas, 0, 0)
    return pen
  }

  Pen.clearRect = function (...area) {
    if (this.canvas.isConnected) words = []
    clearRect.apply(this, area)
  }

  Pen.fillText = function (text, x, y, ...rest) {
    const note = () => {
      const style = Object.fromEntries(settings.map((name) => [name, this[name]]))
      return { text, x, y, style, transform: this.getTransform() }
    }

    if (this.canvas.isConnected) {
      if (words.length === 0) backdrop = copyOf(this.canvas)
      words.push(note())
    } else if (isForPrint(this)) {
      print ??= { canvas: this.canvas, backdrop: copyOf(this.canvas), words: [] }
      print.words.push(note())
    }
    fillText.call(this, text, x, y, ...rest)
  }

  let download
  const { createObjectURL } = URL
  URL.createObjectURL = (file) => createObjectURL(download = file)

  const pixelsOf = (pen) => pen.getImageData(0, 0, pen.canvas.width, pen.canvas.height).data

  // The place and color of each of a word's pixels. It looks well past where the browser says that
  // the ink ends, since the page relies on that answer.
  function inkOf({ text, x, y, style, transform }, pen) {
    pen.reset()
    Object.assign(pen, style).setTransform(transform)
    pen.fillText(text, x, y)
    const size = pen.measureText(text), spare = 48
    const ends = [x - size.actualBoundingBoxLeft - spare, x + size.actualBoundingBoxRight + spare]
    const corners = ends.flatMap((x) => [
      transform.transformPoint({ x, y: y - size.actualBoundingBoxAscent - spare }),
      transform.transformPoint({ x, y: y + size.actualBoundingBoxDescent + spare }),
    ])
    const ranges = [corners.map((it) => it.x), corners.map((it) => it.y)]
    const [left, top] = ranges.map((range) => Math.floor(Math.min(...range)))
    const [right, bottom] = ranges.map((range) => Math.ceil(Math.max(...range)))
    const { data, width } = pen.getImageData(left, top, right - left, bottom - top), ink = []
    for (let i = 0; i < data.length / 4; i++) {
      if (data[4 * i + 3] < faintestInk) continue
      const at = (top + Math.floor(i / width)) * pen.canvas.width + left + i % width
      ink.push({ at, color: data.subarray(4 * i, 4 * i + 4) })
    }
    return ink
  }

  // `around` has the offsets of the pixels that have to be clear, from each pixel of a word.
  function faultsOf({ canvas, backdrop, words }, around = [0]) {
    const scratch = copyOf(canvas), shown = pixelsOf(scratch), below = pixelsOf(backdrop)
    const owners = new Map(), faults = new Set()
    for (const word of words) {
      let expected = 0, found = 0
      const ink = inkOf(word, scratch)
      for (const { at, color } of ink) {
        for (const near of around.map((offset) => at + offset)) {
          if (owners.has(near)) faults.add(`${word.text} overlaps ${owners.get(near)}`)
          const isInside = night.every((it, i) => below[4 * near + i] === it)
          if (!isInside) faults.add(`${word.text} crosses a line`)
        }

        // An emoji can be lighter than the container in one color and darker in another.
        for (const i of [0, 1, 2]) {
          const contrast = color[i] - night[i]
          expected += Math.abs(contrast) * color[3] / 255
          found += Math.sign(contrast) * (shown[4 * at + i] - night[i])
        }
      }
      for (const { at } of ink) owners.set(at, word.text)
      if (!(found > 0.8 * expected && expected > 0)) faults.add(`${word.text} can't be seen`)
    }
    return [...faults]
  }

  // The side of the largest square of the container that no word's box reaches into, in the
  // picture's units.
  function widestGapOf({ width, height }) {
    const pen = copyOf(backdrop.canvas)
    for (const { text, x, y, style, transform } of words) {
      Object.assign(pen, style).setTransform(transform)
      const size = pen.measureText(text)
      const left = size.actualBoundingBoxLeft, ascent = size.actualBoundingBoxAscent
      pen.fillRect(
        x - left - airBeside, y - ascent,
        left + size.actualBoundingBoxRight + 2 * airBeside, ascent + size.actualBoundingBoxDescent,
      )
    }

    // Each pixel gets the side of the largest bare square that ends there.
    const pixels = pixelsOf(pen), sides = new Uint16Array(width * height)
    let widest = 0
    for (let at = width + 1; at < sides.length; at++) {
      if (!night.every((it, i) => pixels[4 * at + i] === it)) continue
      sides[at] = 1 + Math.min(sides[at - 1], sides[at - width], sides[at - width - 1])
      widest = Math.max(widest, sides[at])
    }
    return widest * 1000 / width
  }

  async function until(condition) {
    const deadline = performance.now() + 120_000
    while (!condition()) {
      if (performance.now() > deadline) throw Error(`never happened: ${condition}`)
      await new Promise((resolve) => setTimeout(resolve, 20))
    }
  }

  async function digestOf(bytes) {
    const digest = await crypto.subtle.digest("SHA-256", bytes)
    return btoa(String.fromCharCode(...new Uint8Array(digest)))
  }

  const canvas = () => document.querySelector("canvas")
  const texts = (selector) => [...document.querySelectorAll(selector)].map((it) => it.textContent)
  const find = (selector, label) =>
    [...document.querySelectorAll(selector)].find((it) => it.textContent.trim().startsWith(label))
  const button = (label) => find("button", label)

  return {
    // Makes a change, waits for the words to settle, and says what the page then shows.
    after(change) {
      const before = words
      change()
      return this.settled(before)
    },

    async settled(before) {
      await until(() => words !== before && words.length > 0 && canvas().ariaBusy === "false")
      button("Show all")?.click()
      await until(() => !button("Show all"))
      await new Promise((resolve) => requestAnimationFrame(() => requestAnimationFrame(resolve)))
      return {
        painted: words.map(({ text, style, transform }) => (
          { text, color: style.fillStyle, size: Math.hypot(transform.a, transform.b) }
        )),
        listed: texts("#left-out li"),
        caption: texts(".caption")[0],
        faults: faultsOf({ canvas: canvas(), backdrop, words }),
        widestGap: widestGapOf(canvas()),
      }
    },

    // Saves the picture, in which not even the pixels next to a word's may be another's.
    async saved() {
      // The button takes no press until the last picture has been encoded.
      await until(() => button("Save the picture").ariaBusy !== "true")
      print = undefined
      button("Save the picture").click()
      await until(() => print)
      const { width } = print.canvas
      return {
        painted: print.words.map((it) => it.text),
        faults: faultsOf(print, [0, -1, 1, -width, width]),
      }
    },

    // Two of these are equal if the canvas has the very same pixels.
    pixels: () => digestOf(pixelsOf(copyOf(canvas()))),

    // Saves the picture. Two of these are equal if the files are.
    async savedFile() {
      await until(() => button("Save the picture").ariaBusy !== "true")
      download = undefined
      button("Save the picture").click()
      await until(() => download)
      return digestOf(await download.arrayBuffer())
    },

    until,
    texts,
    click: (label) => button(label).click(),
    toggle: (label) => find("label", label).control.click(),

    // Chooses a file that has this text, in the part of the page that the selector finds.
    chooseFile(selector, text) {
      const field = document.querySelector(`${selector} [type=file]`), chosen = new DataTransfer()
      chosen.items.add(new File([text], "words.txt"))
      field.files = chosen.files
      field.dispatchEvent(new Event("change", { bubbles: true }))
    },

    // Chooses an export that has this text, and gives the senders and counts that are then listed.
    async addChat(text) {
      this.click("Add a chat")
      await until(() => document.querySelector("dialog [type=file]"))
      this.chooseFile("dialog", text)
      await until(() => button("Bring it in"))
      return texts("dialog li > *")
    },

    type(label, value) {
      const field = document.querySelector(`[aria-label="${label}"]`)
      Object.assign(field, { value }).dispatchEvent(new Event("input", { bubbles: true }))
    },

    limitWords(label) {
      const field = document.querySelector(".word-limit select")
      field.value = [...field.options].find((it) => it.text === label).value
      field.dispatchEvent(new Event("change", { bubbles: true }))
    },

    reduceMotion() {
      const matches = window.matchMedia.bind(window)
      window.matchMedia = (query) => matches(query.includes("reduced-motion") ? "all" : query)
    },

    breakWorkers() {
      window.Worker = class extends Worker { constructor() { super("/missing.js") } }
    },

    // As a browser does that guards against fingerprinting.
    hidePixels() {
      Pen.getImageData = function (...area) {
        const image = getImageData.apply(this, area)
        image.data.fill(0)
        return image
      }
    },
  }
})()
