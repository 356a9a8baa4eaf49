// tag_layout.py puts this in the built page. It has the bandleader play every tongue, and then leaves
// an encore to itself, with a pause after each frame. It sends back each different set of tags that
// was drawn, in the screen's pixels, and judges nothing.
let patches = []

takeOverFrames()
skipPainting()

// Neighbors are seldom crowded and quiet at once, so this gives every count three digits.
const widened = text => text.replace(/^\d+(?= ?\/)/, "888")

const { measureText } = pen
const scaleOf = context => context.getTransform().a / devicePixelRatio

pen.measureText = function (text) { return measureText.call(this, widened(text)) }

pen.roundRect = function (x, y, width, height) {
  patches.push({ box: [x, y, x + width, y + height].map(n => n * scaleOf(this)), lines: [] })
}

pen.fillText = function (text, x, y) {
  const ink = this.measureText(text)
  const box = [
    x - ink.actualBoundingBoxLeft, y - ink.actualBoundingBoxAscent,
    x + ink.actualBoundingBoxRight, y + ink.actualBoundingBoxDescent,
  ]
  const size = this.font.match(/([\d.]+)px/)[1] * scaleOf(this)
  patches.at(-1).lines.push({ text: widened(text), size, box: box.map(n => n * scaleOf(this)) })
}

async function click(selector) {
  find(selector).click()
  await settle()
}

async function nextTags() {
  patches = []
  await frame(250)
  const isTag = ({ lines }) => lines.length > 0 && !/^(Bandleader|Join|Stop|Bravo|\d+$)/.test(lines[0].text)
  return JSON.stringify(patches.filter(isTag))
}

function takeOver() {
  for (const type of ["keydown", "keyup"]) {
    find("#tongue").dispatchEvent(new KeyboardEvent(type, { key: " " }))
  }
}

async function watchRound(pepper) {
  const [running, paused] = [new Set(), new Set()]
  async function watchFrame() {
    running.add(await nextTags())
    await click("[aria-label=Pause]")
    paused.add(await nextTags())
    await click("[aria-label=Resume]")
  }

  pepper.click()
  await click(".toolbar .primary")
  while (!find(".encore")) await watchFrame()

  // Six seconds is long enough for every touchy ring to go numb.
  await click(".encore")
  takeOver()
  for (let i = 0; i < 24; i++) await watchFrame()

  const parsed = seen => [...seen].map(tags => JSON.parse(tags))
  return { running: parsed(running), paused: parsed(paused) }
}

async function perform(width) {
  while (patches.length === 0) await frame(250)
  find("[aria-label=Mute]").click()
  Object.assign(find(".stage").style, { width: `${width}px`, flex: "none" })

  const rounds = {}
  for (const pepper of document.querySelectorAll(".pantry button")) {
    rounds[pepper.ariaLabel] = await watchRound(pepper)
  }

  return rounds
}

report(perform)
