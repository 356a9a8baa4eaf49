// What the scripts that run in the built page have in common. chromium.py puts this ahead of each.
const find = selector => document.querySelector(selector)

// Lets the page finish whatever it has begun.
const settle = () => scheduler.postTask(() => {})

// In milliseconds, on the clock that `frame` moves.
let now = 0
let waitingForFrame = new Map()

// After this, the page gets a frame only when the script calls `frame`.
function takeOverFrames() {
  let requestCount = 0
  window.requestAnimationFrame = callback => {
    waitingForFrame.set(++requestCount, callback)
    return requestCount
  }
  window.cancelAnimationFrame = id => waitingForFrame.delete(id)
}

// Draws one frame, this many milliseconds after the last.
async function frame(gap) {
  const callbacks = waitingForFrame
  waitingForFrame = new Map()
  now += gap
  for (const callback of callbacks.values()) callback(now)
  await settle()
}

const pen = CanvasRenderingContext2D.prototype

// Nobody is looking, and painting would take most of the time. A script can then put a method of
// its own on `pen`, to see what would have been drawn.
function skipPainting() {
  for (const name of ["drawImage", "fill", "stroke", "fillText"]) pen[name] = () => {}
}

// Turns the picture's units into the window's pixels.
function inWindow(x, y) {
  const picture = find("#tongue").getBoundingClientRect()
  return [picture.x + x * picture.width / 860, picture.y + y * picture.width / 860]
}

// Sends the tongue a pointer event, at a point in the picture.
function point(type, x, y) {
  const [clientX, clientY] = inWindow(x, y)
  const event = new PointerEvent(type, { bubbles: true, pointerId: 1, clientX, clientY })
  find("#tongue").dispatchEvent(event)
}

// Once the page has loaded, this gives `perform` the scene, and posts back its result or its error.
function report(perform) {
  addEventListener("load", async () => {
    const result = await fetch("/scene")
      .then(reply => reply.json())
      .then(perform)
      .catch(error => ({ error: error.stack }))
    await fetch("/report", { method: "POST", body: JSON.stringify(result) })
  })
}
