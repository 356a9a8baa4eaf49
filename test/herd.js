// herd_count.py puts this in the built page. It moves the hand about on the first tongue, and sends
// back the words, the sparks and the hand's circle that were drawn. It judges nothing.
const [SPARK_SIZE, HAND_RADIUS] = [17, 56]

let drawn

takeOverFrames()
skipPainting()

pen.fillText = text => drawn.words.push(text)
pen.arc = (x, y, radius) => { if (radius === HAND_RADIUS) drawn.circle = [x, y] }
pen.drawImage = (_, x, y, size) => {
  if (size === SPARK_SIZE) drawn.sparks.push([x + size / 2, y + size / 2])
}

async function frames(count, gap = 250) {
  for (let i = 0; i < count; i++) {
    drawn = { words: [], sparks: [] }
    await frame(gap)
  }

  return drawn
}

async function perform(steps) {
  while ((await frames(1)).words.length === 0);
  find("[aria-label=Mute]").click()

  const seen = []
  for (const [kind, ...values] of steps) {
    if (kind === "click") {
      find(values[0]).click()
    } else {
      point(kind, ...values)
    }

    // A tick is 25 ms. Frames that come just before one draw each spark where the rules have it.
    await frames(1, kind === "click" ? 24.9999 : 25)
    seen.push(await frames(6))
  }

  return seen
}

report(perform)
