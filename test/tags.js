// tag_layout.py puts this in the built page. It has the bandleader play every tongue, with a pause
// after each frame, and sends back each different set of tags that was drawn, in the screen's pixels.
// It judges nothing.
let now = 0
let waitingForFrame = new Map()
let requestCount = 0
let patches = []

window.requestAnimationFrame = callback => {
  waitingForFrame.set(++requestCount, callback)
  return requestCount
}
window.cancelAnimationFrame = id => waitingForFrame.delete(id)

// Neighbors are seldom crowded and quiet at once, so this gives every count three digits.
const widened = text => text.replace(/^\d+(?= ?\/)/, "888")

const pen = CanvasRenderingContext2D.prototype
const { measureText } = pen
const scaleOf = context => context.getTransform().a / devicePixelRatio

pen.measureText = function (text) { return measureText.call(this, widened(text)) }

pen.roundRect = function (x, y, width, height) {
  patches.push({ box: [x, y, x + width, y + height].map(n => n * scaleOf(this)), lines: [] })
}

pen.fillText = function (text, x, y) {
  const ink = this.measureText(text)
  const box = [
    x - ink.actualBoundingBoxLeft, y - ink.actualBoundingBoxAscent,
    x + ink.actualBoundingBoxRight, y + ink.actualBoundingBoxDescent,
  ]
  const size = this.font.match(/([\d.]+)px/)[1] * scaleOf(this)
  patches.at(-1).lines.push({ text: widened(text), size, box: box.map(n => n * scaleOf(this)) })
}

// Nobody is looking, and painting would take most of the time.
for (const name of ["drawImage", "fill", "stroke"]) pen[name] = () => {}

async function frame() {
  const callbacks = waitingForFrame
  waitingForFrame = new Map()
  patches = []
  now += 250
  for (const callback of callbacks.values()) callback(now)
  await scheduler.postTask(() => {})
}

async function click(selector) {
  document.querySelector(selector).click()
  await scheduler.postTask(() => {})
}

async function nextTags() {
  await frame()
  return JSON.stringify(patches.filter(({ lines }) => lines[0] && !/^Bandleader/.test(lines[0].text)))
}

// It ends in the chorus, when the tags give the players' names.
async function watchRound(pepper) {
  const [running, paused] = [new Set(), new Set()]
  pepper.click()
  document.querySelector(".toolbar .primary").click()
  do {
    running.add(await nextTags())
    await click("[aria-label=Pause]")
    paused.add(await nextTags())
    await click("[aria-label=Resume]")
  } while (!document.querySelector("[aria-label=Result]"))

  const parsed = seen => [...seen].map(tags => JSON.parse(tags))
  return { running: parsed(running), paused: parsed(paused) }
}

async function perform() {
  const width = await (await fetch("/scene")).json()
  while (patches.length === 0) await frame()
  document.querySelector("[aria-label=Mute]").click()
  Object.assign(document.querySelector(".stage").style, { width: `${width}px`, flex: "none" })

  const rounds = {}
  for (const pepper of document.querySelectorAll(".pantry button")) {
    rounds[pepper.ariaLabel] = await watchRound(pepper)
  }

  return rounds
}

addEventListener("load", async () => {
  const seen = await perform().catch(error => ({ error: error.stack }))
  await fetch("/seen", { method: "POST", body: JSON.stringify(seen) })
})
