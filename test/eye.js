// wiped_canvas.py puts this in the built page. It pauses a round, has the browser lose what was
// drawn, and sends back how many pixels of the tongue are wrong afterward.
const sleep = ms => new Promise(resolve => setTimeout(resolve, ms))
const tongue = () => find("#tongue")

// Every canvas that the page draws on, whether or not it's shown.
const canvases = new Set()
const getContext = HTMLCanvasElement.prototype.getContext
HTMLCanvasElement.prototype.getContext = function (...options) {
  canvases.add(this)
  return getContext.apply(this, options)
}

async function passFrames() {
  for (let i = 0; i < 3; i++) await new Promise(requestAnimationFrame)
}

async function click(selector) {
  while (!find(selector)) await passFrames()
  find(selector).click()
  await passFrames()
}

// This reads a copy, since Chromium takes a canvas that's often read off the GPU.
function pixels() {
  const { width, height } = tongue()
  const pen = new OffscreenCanvas(width, height).getContext("2d", { willReadFrequently: true })
  pen.drawImage(tongue(), 0, 0)
  return new Uint32Array(pen.getImageData(0, 0, width, height).data.buffer)
}

async function damageAfter(mishap) {
  const before = pixels()
  await mishap()
  await passFrames()
  return pixels().filter((pixel, i) => pixel !== before[i]).length
}

function resetGraphics() {
  chrome.gpuBenchmarking.terminateGpuProcessNormally()
  return new Promise(resolve => tongue().addEventListener("contextrestored", resolve))
}

// This is what a browser does to a canvas whose memory it has lost.
function wipe(canvas) {
  canvas.dispatchEvent(new Event("contextlost"))
  canvas.getContext("2d").reset()
  canvas.dispatchEvent(new Event("contextrestored"))
}

const scenes = {
  async graphics_reset() {
    return [await damageAfter(resetGraphics)]
  },

  async each_canvas() {
    const damage = []
    const count = canvases.size
    for (let i = 0; i < count; i++) {
      // The page may have replaced its hidden canvases, so these are counted from the newest.
      damage.push(await damageAfter(() => wipe(i === 0 ? tongue() : [...canvases].at(-i))))
    }

    return damage
  },
}

async function perform(scene) {
  await click(".bite")
  await sleep(1500)
  await click("[aria-label=Pause]")
  return { colors: new Set(pixels()).size, damage: await scenes[scene]() }
}

report(perform)
