# The Chili Alarm Band

A game in a web page. One bite spills a thousand sparks across a wax-print tongue. Herd them into
the marigold rings, each of which adds a bell, a drum or a whistle to a dance tune, and keep the
whole band going for a bar. There are six peppers, each with its own cloth and tune.

    stet run --watch    # serves the page
    stet test           # needs Node 22.15 or later, and Chromium
    stet prove

It's written in Stet, whose pages are experimental. It has only been tried in Chromium.

## How to play

- **Drag** to carry sparks along in a ripple. A quick slash cuts through them instead. On a keyboard,
  steer with the arrows and hold Space.
- A ring's tag shows the sparks that it has and needs, and then the beats that it has left. **Spiky
  rings are touchy,** so park a herd beside each, and sweep those in last.
- A numb ring recovers after four beats without its crowd.
- **Water** (W) flings every spark across the tongue. **Yogurt** (Y) on the middle of a ring refreshes
  it at once, and puts out every spark that it touches during the beat that it takes to soak in.
- **Show me** starts over, and has a bandleader play the tongue. That round sets no best time.

## Its rules

| Rule | Proved | Only tested |
|-|-|-|
| There is only ever one chili | After the bite, the sparks on the tongue and those lost to yogurt add up to 1,000. A second bite does nothing. | That the sparks stay on the tongue, and the count on the page. |
| Only yogurt removes sparks | Water removes none, and nor do time and dragging unless there's yogurt on the tongue. A spoonful removes just the sparks in its circle. | The geometry of a circle, and that yogurt soaks in. |
| Every tongue can reach full chorus | Its alarms need at most 750 sparks, and its rings lie on the tongue without overlapping. Fresh alarms that are kept crowded reach the chorus within five beats. | That the sparks can be herded there in time. The bandleader wins all six tongues by dragging alone, from the bite and after a gulp of water. |
| Alarms join on the beat | An alarm starts only on a beat, and only with enough sparks in its own ring. A quiet one that's crowded on a beat does start. | That its notes are sent to the speaker in time with the tune. |
| Alarms fade before going numb | An alarm's strength falls by at most one step of 96 in a tick, and it goes numb only from the last step, so that takes four beats of ringing. | That the ring's color and loudness follow its strength. |
| A numb alarm needs a rest | It makes no sound, and only time without its crowd counts as rest. Yogurt refreshes just the alarms whose middles it covers. | What the page says about it. |

Page tests cover the mouse, touch and keys, pausing, best times and the layout. No test hears the
synthesizer itself.

## Choices where the brief was silent

- A full chorus is every alarm ringing together for one bar. After that the round is won, and the
  band plays on without tiring.
- Yogurt can leave too few sparks to win. The page then says so, and offers another try.
- Starting over, or choosing another pepper, clears the tongue before the next bite.

## The code

It's all in site/src.

- **Rules,** with no vars or views: `round` joins the `flock` of sparks to the `band` of alarms, and
  `pepper` lays out the tongues. `bandleader` is the computer player.
- **State:** `game`, `hand` and `commands`.
- paint/ draws the canvas, music/ has the tunes and the synthesizer, and views/ has the markup.

It uses Stet's look, icons, dialog, tooltips and shortcuts. It leaves out toasts, since its advice and
its results have to stay for as long as they're true, and mustn't cover the tongue on a phone.
