// recorder.py puts this in the built page, ahead of the page's own script. It takes over the frames
// and the speaker, acts out a scene, and sends back all that was heard. It judges nothing.
const SAMPLE_RATE = 32000

// Seconds, on the clock of the scene.
let now = 0
let waitingForFrame = new Map()
let requestCount = 0
let frameCount = 0
let scene, speaker
const starts = []

window.requestAnimationFrame = callback => {
  waitingForFrame.set(++requestCount, callback)
  return requestCount
}
window.cancelAnimationFrame = id => waitingForFrame.delete(id)

// Chromium's own Web Audio does the rendering. Only its clock is ours.
window.AudioContext = class extends OfflineAudioContext {
  constructor() {
    super(1, scene.seconds * SAMPLE_RATE, SAMPLE_RATE)
    this.openedAt = now + scene.warm_up
    speaker = this
  }
  get currentTime() { return Math.max(now - this.openedAt, 0) }
  get state() { return "running" }
}

for (const { prototype } of [AudioScheduledSourceNode, AudioBufferSourceNode]) {
  const start = prototype.start
  prototype.start = function (time) {
    starts.push(time + speaker.openedAt)
    start.call(this, time)
  }
}

// Nobody is looking, and painting would take most of the time.
for (const name of ["drawImage", "fill", "stroke", "fillText"]) {
  CanvasRenderingContext2D.prototype[name] = () => {}
}

const settle = () => scheduler.postTask(() => {})

async function frame() {
  const callbacks = waitingForFrame
  waitingForFrame = new Map()
  for (const callback of callbacks.values()) callback(now * 1000)
  await settle()
}

function point(type, x, y) {
  const tongue = document.querySelector("#tongue")
  const box = tongue.getBoundingClientRect()
  const [clientX, clientY] = [box.x + x * box.width / 860, box.y + y * box.width / 860]
  tongue.dispatchEvent(new PointerEvent(type, { bubbles: true, pointerId: 1, clientX, clientY }))
}

const steps = {
  async wait(seconds) {
    for (const end = now + seconds; now < end; await frame()) {
      now = Math.min(now + scene.frame_gaps[frameCount++ % scene.frame_gaps.length], end)
    }
  },

  async click(label) {
    const buttons = [...document.querySelectorAll("button")]
    buttons.find(button => (button.ariaLabel ?? button.textContent) === label).click()
    await settle()
    await frame()
  },

  async drag([x, y], [toX, toY]) {
    point("pointerdown", x, y)
    for (let step = 0; step <= 9; step++) {
      const share = Math.min(step / 8, 1)
      point("pointermove", x + (toX - x) * share, y + (toY - y) * share)
      await steps.wait(0.1)
    }
    point("pointerup", toX, toY)
  },
}

async function perform() {
  scene = await (await fetch("/scene")).json()
  while (!document.querySelector("#tongue") || waitingForFrame.size === 0) await frame()
  await frame()
  for (const [name, ...values] of scene.steps) await steps[name](...values)

  const samples = (await speaker.startRendering()).getChannelData(0)
  return { rate: SAMPLE_RATE, starts, samples: new Uint8Array(samples.buffer).toBase64() }
}

addEventListener("load", async () => {
  const heard = await perform().catch(error => ({ error: error.stack }))
  await fetch("/heard", { method: "POST", body: JSON.stringify(heard) })
})
