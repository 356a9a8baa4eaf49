// recorder.py puts this in the built page, ahead of the page's own script. It takes over the frames
// and the speaker, acts out a scene, and sends back all that was heard. It judges nothing.
const SAMPLE_RATE = 32000

let frameCount = 0
let scene, speaker
const starts = []

const seconds = () => now / 1000

takeOverFrames()
skipPainting()

// Chromium's own Web Audio does the rendering. Only its clock is ours.
window.AudioContext = class extends OfflineAudioContext {
  constructor() {
    super(1, scene.seconds * SAMPLE_RATE, SAMPLE_RATE)
    this.openedAt = seconds() + scene.warm_up
    speaker = this
  }
  get currentTime() { return Math.max(seconds() - this.openedAt, 0) }
  get state() { return "running" }
}

for (const { prototype } of [AudioScheduledSourceNode, AudioBufferSourceNode]) {
  const start = prototype.start
  prototype.start = function (time) {
    starts.push(time + speaker.openedAt)
    start.call(this, time)
  }
}

const steps = {
  async wait(duration) {
    const end = now + Math.round(duration * 1000)
    while (now < end) {
      await frame(Math.min(scene.frame_gaps[frameCount++ % scene.frame_gaps.length], end - now))
    }
  },

  async click(label) {
    const buttons = [...document.querySelectorAll("button")]
    buttons.find(button => (button.ariaLabel ?? button.textContent) === label).click()
    await settle()
    await frame(0)
  },

  async drag([x, y], [toX, toY]) {
    point("pointerdown", x, y)
    for (let step = 0; step <= 9; step++) {
      const share = Math.min(step / 8, 1)
      point("pointermove", x + (toX - x) * share, y + (toY - y) * share)
      await steps.wait(0.1)
    }
    point("pointerup", toX, toY)
  },
}

async function perform(given) {
  scene = given
  while (!find("#tongue") || waitingForFrame.size === 0) await frame(0)
  await frame(0)
  for (const [name, ...values] of scene.steps) await steps[name](...values)

  const samples = (await speaker.startRendering()).getChannelData(0)
  return { rate: SAMPLE_RATE, starts, samples: new Uint8Array(samples.buffer).toBase64() }
}

report(perform)
