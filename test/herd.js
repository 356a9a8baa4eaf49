// herd_count.py puts this in the built page. It moves the hand about on the first tongue, and sends
// back the words, the sparks and the hand's circle that were drawn. It judges nothing.
const [SPARK_SIZE, HAND_RADIUS] = [17, 56]

let now = 0
let waitingForFrame = new Map()
let requestCount = 0
let drawn

window.requestAnimationFrame = callback => {
  waitingForFrame.set(++requestCount, callback)
  return requestCount
}
window.cancelAnimationFrame = id => waitingForFrame.delete(id)

const pen = CanvasRenderingContext2D.prototype
pen.fill = pen.stroke = () => {}
pen.fillText = text => drawn.words.push(text)
pen.arc = (x, y, radius) => { if (radius === HAND_RADIUS) drawn.circle = [x, y] }
pen.drawImage = (_, x, y, size) => {
  if (size === SPARK_SIZE) drawn.sparks.push([x + size / 2, y + size / 2])
}

async function frames(count, gap = 250) {
  for (let i = 0; i < count; i++) {
    const callbacks = waitingForFrame
    waitingForFrame = new Map()
    drawn = { words: [], sparks: [] }
    now += gap
    for (const callback of callbacks.values()) callback(now)
    await scheduler.postTask(() => {})
  }

  return drawn
}

function point(type, x, y) {
  const tongue = document.querySelector("#tongue")
  const box = tongue.getBoundingClientRect()
  const [clientX, clientY] = [box.x + x * box.width / 860, box.y + y * box.width / 860]
  tongue.dispatchEvent(new PointerEvent(type, { bubbles: true, pointerId: 1, clientX, clientY }))
}

async function perform() {
  const steps = await (await fetch("/scene")).json()
  while ((await frames(1)).words.length === 0);
  document.querySelector("[aria-label=Mute]").click()

  const seen = []
  for (const [kind, ...values] of steps) {
    if (kind === "click") {
      document.querySelector(values[0]).click()
    } else {
      point(kind, ...values)
    }

    // A tick is 25 ms. Frames that come just before one draw each spark where the rules have it.
    await frames(1, kind === "click" ? 24.9999 : 25)
    seen.push(await frames(6))
  }

  return seen
}

addEventListener("load", async () => {
  const seen = await perform().catch(error => ({ error: error.stack }))
  await fetch("/seen", { method: "POST", body: JSON.stringify(seen) })
})
