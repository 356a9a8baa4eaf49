// spoon_price.py puts this in the built page. It holds the spoon at every point that it's given,
// first with the page scrolled, and then under each sign in turn. It sends back where everything
// was, in the window's pixels, and judges nothing.
let patch, price

takeOverFrames()
skipPainting()

const edges = ({ left, top, right, bottom }) => [left, top, right, bottom]

const { measureText } = pen

// A herd is seldom at the tongue's edge, so this gives every price three digits.
pen.measureText = function (text) {
  return measureText.call(this, text.replace(/^costs \d+/, "costs 888"))
}

pen.roundRect = (x, y, width, height) => { patch = [x, y, x + width, y + height] }
pen.fillText = text => { if (text.startsWith("costs")) price = patch }

async function waitFor(selector) {
  while (!find(selector)) await frame(250)
}

async function click(selector) {
  find(selector).click()
  await frame(0)
}

async function pressAt(x, y) {
  for (const type of ["pointerdown", "pointerup"]) point(type, x, y)
  await frame(0)
}

const toggleSpoon = () => click(".remedies [aria-pressed]")

// No time passes meanwhile. This scrolls the picture's top `hidden` units out of the window, and does
// so last, since a script's click brings the tongue into view as a key does.
async function sweep(points, hidden = 0) {
  await toggleSpoon()
  scrollBy(0, inWindow(0, hidden)[1])
  const spoons = []
  for (const [x, y] of points) {
    price = null
    point("pointermove", x, y)
    await frame(0)
    const box = [...inWindow(price[0], price[1]), ...inWindow(price[2], price[3])]
    spoons.push({ middle: inWindow(x, y), price: box })
  }

  const signs = [...document.querySelectorAll(".signs > *")]
  const seen = {
    title: find(".signs h2, .scoreboard")?.innerText.split(/\s\d/)[0] ?? "none",
    signs: signs.map(sign => edges(sign.getBoundingClientRect())),
    picture: edges(find("#tongue").getBoundingClientRect()),
    spoons,
  }

  await toggleSpoon()
  return seen
}

async function perform({ width, points }) {
  while (!patch) await frame(0)
  await click("[aria-label=Mute]")
  find(".stage").style.width = `${width}px`
  await click("[aria-label='Ghost pepper']")
  await click(".toolbar .primary")

  const sweeps = []
  sweeps.push(await sweep(points, 500))
  await waitFor(".encore")
  sweeps.push(await sweep(points))
  await click(".encore")
  await pressAt(430, 500)
  sweeps.push(await sweep(points))
  await waitFor(".encore")
  sweeps.push(await sweep(points))

  await click(".encore")
  for (const [x, y] of [[165, 620], [695, 620], [235, 810], [625, 810], [165, 415]]) {
    await toggleSpoon()
    await pressAt(x, y)
  }

  sweeps.push(await sweep(points))
  return sweeps
}

report(perform)
