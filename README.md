# The Chili Alarm Band

This is a game in a web page. One bite of chili spills a thousand sparks across a wax-print tongue.
You herd them into the marigold rings, each of which is an alarm that adds a bell, a drum or a
whistle to a dance tune. You win by keeping the whole band going for one bar, and can then play an
encore, in which the dancers call the tune. There are six peppers, each with its own cloth and tune.

It's written in Stet, whose pages are experimental, and it has only been tried in Chromium.

## Win your first round

You need Node 22.15 or later. Run `stet run --watch`, and open the address that it prints.

1. Click "Take a bite", and let the sparks settle.
2. Press on the flock, and drag a herd steadily into a ring. A quick slash only cuts through it. The
   number by your hand's circle is how many sparks are inside it.
3. Do the same for the other two rings. Each ring's tag shows the sparks that it has and needs, and
   then the beats that it has left. After a bar with all three playing, a sign says "Full chorus!".

"Show me" has a computer player, the bandleader, do it for you. This command takes the same three
steps in Chromium. It prints `"7.2 s, with 1,000 sparks"`, and then all the words on the page.

```sh
stet eval site/src/playing.tests <<'END'
tab = open_game(); bite(tab); crowd_every_ring(tab); wait(4s); text_of(tab, ".banner p")
END
```

Hotter peppers have spiky rings, which are touchy and soon go numb. Park a herd beside each, and
sweep those in last. On a keyboard, steer with the arrows and hold Space. W gulps water, Y takes the
spoon of yogurt, E starts an encore, P pauses, R starts over, M mutes and ? opens the help.

## The rules

The brief's three rules come first. What's **proved** holds for every input, and what's **only
tested** holds for the cases that were tried. No rule rests on a check at run time. The proofs are
about calls that return, so they don't rule out a panic. They trust three short definitions, which
are only tested: when a spark is inside a circle, when a ring is touchy, and when a call is being
met, which is while just its players are ringing.

A tick is the game's smallest step, and there are 24 in a beat and 96 in a bar. Distances are in the
picture's units, in which the tongue is 680 wide.

### 1. There is only ever one chili, and only yogurt removes its sparks

- **Proved:** After the bite, the sparks on the tongue and those lost to yogurt always add up to
  1,000. A second bite does nothing. Water throws every spark into the air, and loses none. Starting
  an encore adds no spark, brings none back and removes none.
- **Proved:** A spoonful removes just the sparks within 58 of its middle. For one beat afterward,
  whatever other spoonfuls land, it stays where it fell and removes just those that end a tick in
  that same circle. So it misses a flung spark that clips its edge between two ticks. No other move
  in a round removes any. The compiler checks that only the code which ends a press spoons out
  yogurt.
- **Only tested:** The sparks stay on the tongue, and are drawn and counted on the page. Water
  spreads them everywhere, and a dollop is drawn at its real size.

### 2. Every tongue can be brought to full chorus

A full chorus is every alarm ringing together for one bar. It wins the round, and the band then
plays on without tiring until an encore starts, even if water or yogurt empties its rings. If yogurt
leaves too few sparks to win, the page says so and offers another try. Starting over, or choosing
another pepper, clears the tongue before the next bite.

- **Proved:** A tongue's alarms need at most 750 sparks, and its rings lie on it without
  overlapping. Before the win, fresh alarms that are kept crowded reach the chorus within five
  beats. Tired or numb ones do too, if every ring is first left short of sparks for five beats.
- **Proved:** Before the win, and outside the winning bar, a round counts as lost just when yogurt
  has left fewer sparks than the rings need. No tick takes a round from lost to won.
- **Only tested:** A round isn't called lost while its winning bar is under way, and a lost round
  stays lost.
- **Only tested:** The sparks can be herded in time. The bandleader only drags, and it wins all six
  tongues from the bite, after one alarm or all of them have gone numb, and after one rescue by
  yogurt. After a gulp of water it wins by beat 300, and the worst gulp takes it until beat 280.
  `stet test` gulps at five or more moments on each tongue, and slow/every_gulp.stet at every tick.
  That doesn't show that every position can be won, least of all one with barely enough sparks.

### 3. Alarms join on the beat, and visibly fade before going numb

An alarm has joined when it starts to spin. A rest in its part belongs to the tune, so its first
note may come later. All of this holds in an encore too.

- **Proved:** An alarm starts only on a beat, and only with enough sparks in its own ring. A quiet
  one that's crowded on a beat does start. Starting an encore starts or stops none.
- **Proved:** An alarm's strength falls by at most one step of 96 in a tick, and it goes numb only
  from the last step, so that takes four beats of ringing. The code that draws any ring's rim and
  motif is given a color that goes from marigold to ash with that strength. Each of its notes is
  given that strength as its volume.
- **Proved:** A numb alarm starts no note. It needs four beats without its crowd, which needn't be
  in a row. Yogurt refreshes at once just the alarms whose middles it covers, and nothing but time,
  yogurt and the start of an encore changes an alarm.
- **Proved:** For a page's first eleven days open, the time that's worked out for a note is never in
  the past. It keeps to the tune even if a frame is up to 40 ms early or late, compared with the
  frame that set the rhythm.
- **Only tested:** That is what reaches the screen and the speaker, and each instrument plays its
  whole part. Page tests read the tags, the band's list, and the pixels of a touchy ring and of a
  long-lasting drum, bell and whistle as they fade. test/loudness.py measures a drum, a bell and a
  whistle down to silence, and test/rhythm.py times notes to 3 ms through uneven frames, a pause and
  a slow speaker.

### The encore

The chorus's sign offers **Encore**. The dancers then call for some of the band, while the ordinary
rules apply again. A ring that's called has a green hoop, any other is struck through, and one that
has to change says "Join" or "Stop". The band's list says the same, and the score hangs on the upper
lip. A numb player is silent, so a call can be answered between beats. The next call then waits for
the beat, and no ring is marked meanwhile.

- **Proved:** An encore is on offer just in the chorus or after one that ended in three misses, and
  with sparks enough for every ring. Each starts at call 1, with no score, no misses and every alarm
  fresh, and is never a chorus itself. The first starts with every alarm ringing, and moves no
  spark.
- **Proved:** Every fourth call is for everyone. Any other is for at least one player, not everyone,
  and two touchy ones at most, and is never the same as the call before. Each comes on the first
  beat that it can. The first allows 60 beats, and each later one 3 fewer, down to 8.
- **Proved:** A call scores one if just its players ring for one unbroken bar, after it's made and
  within its beats. Otherwise it's one miss when its time is up. There's no other way to score.
- **Proved:** An encore ends just at the third miss, or when yogurt has left fewer sparks than all
  the rings need and no call is being met. After that its score never changes.
- **Only tested:** Each encore draws its calls afresh, a pause or the help stops its clock, and E
  does nothing during either. All that's shown and heard is only tested too.

So when sparks run out, a bar that's under way may finish first, and counts. If it runs out of time
instead, that's a miss, and the sign says "Too much yogurt" even if it was the third.

### Encore again

While an encore is on offer, the "Encore over" sign has **Encore again**. It's the same round, with
no new bite, and every rule of the encore holds in it.

- **Proved:** It sets each spark that's left down where it lay at the end of the tick that won the
  chorus.
- **Only tested:** After the bandleader's win on each tongue, the whole band strikes up on the next
  beat. Yogurt that's still soaking puts out the sparks that go back into it.

The whole band isn't promised, since a silent alarm still needs a beat and its crowd. Yogurt may
have thinned its herd. Or water or a drag may have taken the herd out during the last beat before
the win, which still wins. Such a ring starts every later encore silent, until a new bite.

### The bandleader

"Show me" starts over, and has the bandleader play. A press anywhere on the picture takes over, and
so does a spoonful of yogurt, though taking the spoon doesn't. If the bandleader won the chorus, it
also starts every encore. There a press has to be on the tongue or its hem, and takes over for that
encore.

- **Only tested:** Those rules hold. By dragging alone, the bandleader answered six calls in every
  one of 6,000 encores, 500 first and 500 second ones on each tongue, and missed at most one on the
  way. slow/many_encores.stet plays those, each after the bandleader's own win or first encore, and
  a wait of up to two minutes. `stet test` plays 21. That's no promise for every encore, or for one
  after water or yogurt.

### Records

Each pepper keeps its quickest chorus, and the best score of any one encore, which isn't shown if
it's 0.

- **Proved:** Adding a score to the records keeps the higher one, and changes no best time and no
  other pepper's score.
- **Only tested:** A score is saved the moment that it's beaten, and no encore saves a time. A round
  that began with "Show me" saves neither, even if you take it over, and however many encores it
  has. Older best times load, and records that can't be read count as none.

### The advice

The advice gives the first of these that applies: a call that's being met, the spoon in hand, the
bandleader playing, the bite, the chorus, the end of the encore or the round, the winning bar, a
numb ring, a warning, and last the encore's call or the pepper's opening advice.

The numb ring is the first crowded one in the band's list, or in an encore the first of those that
the open call wants. The spare is the sparks on the tongue less those that the rings need, and is
never shown below 0. Except in the chorus, any advice ends with it while the spoon is in hand. With
fewer than 200 to spare there's the warning, and the advice for a numb ring stops recommending
yogurt. The warning never ends a round or refuses a move, and 200 is only a rule of thumb, which is
no promise that a round with more can be won.

- **Proved:** The advice counts as a warning just when the rings can be filled with fewer than 200
  sparks left over, and nothing earlier in that list applies. It never does before yogurt has put
  out a spark, in the chorus, or once the round is lost.
- **Proved:** When nothing earlier applies, it names the numb ring that it should, and in an encore
  with none it gives the warning or the call. In an encore, it never begins by calling a player numb
  unless a call is open and includes that player.
- **Only tested:** The rest of its words, numbers and order are right. The page shows it, tells it
  of the spoon and the bandleader, and keeps the warning off the tongue. A warned round can be won.

### Presses and keys

These rules are all **only tested**, and so is the rest of what the mouse, touch and keys do.

- Yogurt falls when a press ends, if that began on the tongue or its hem with the spoon already in
  hand. A right click isn't a press, and a shortcut that's held down acts once.
- The press that works a button never presses on the tongue, and nor does the second half of its
  double click or tap. That's any press that begins within half a second of it, and within 40 pixels
  in the window. A click outside the help, which closes it, counts as one on a button. Any other
  press works, however quick. The tests try both sides of both limits by mouse and finger, and press
  twice on every button that's there during "Show me", its pause and the help.
- Tab reaches every button. After any click, double click, button or shortcut that leaves the round
  running, and after the help closes on one, the arrows and Space work on the tongue. If a key did
  it, the whole tongue also scrolls into view. The tests work every button by mouse, finger, Enter
  and Space.
- Steering with the arrows and Space scrolls nothing. Nor does a click or a tap, except that a new
  pepper brings the top of the page into view, and an encore its scoreboard.

### What's drawn

These rules are all **only tested** too, as is the page's layout.

- The spoon shows where it will land, and the least that it will cost. That price stands above it,
  or beside it near the teeth or the top of a scrolled window. It's always close to the spoon,
  inside the picture and the window's top, and clear of the scoreboard and every sign.
  test/spoon_price.py checks that all over the tongue, with three digits, at its sizes in windows
  320 by 568, 568 by 232 and 1280 by 800.
- A numb ring's tag gives its name until it recovers, and so does every tag during a pause. There's
  cloth between any two tags, and none is cut off. test/tag_layout.py checks that as the bandleader
  plays each tongue and as an encore starts, both running and paused, with three digits in each
  count. It uses the tongue's sizes in windows 320, 390 and 1280 wide, and the font of its own
  machine.
- A tag's letters are 10 pixels high at 320 by 568. Where a short window makes the tongue smaller
  than it is there, they shrink with it.
- If the browser asks for less motion, an answered call gets its "Bravo! +1" without the petals.
- test/herd_count.py checks that the hand's number counts the sparks that are drawn in its circle,
  and test/wiped_canvas.py that the picture comes back after the browser resets its graphics.

## Limits

- Late calls aren't promised to be answerable by anyone, since eight beats may be too few.
- Yogurt can withdraw the offer of an encore, by leaving fewer sparks than the rings need. In the
  chorus, nothing warns of that or says why.
- Letting go of the spoon off the tongue doesn't call it off. The yogurt lands on the nearest edge.
- Where the second half of a double click lands on a button that has just appeared, Stet drops it.
  But a finger that lands 30 pixels from its first tap does work that button.
- The music is 50 ms behind the picture, and its rhythm isn't promised below 25 frames a second.
  Nothing tests a real audio device.
- On a phone, a tag with a name may cover the edge of another ring.
- In a very short window, the scoreboard runs off the top. At 640 by 280 it does during a pause, and
  at 568 by 232 during play too. It fits at 568 by 320.
- With a large browser font, a phone's page is wider than its screen. At 320 wide, letters of 20
  pixels push the help's button partly off the edge, and 24 wholly.

## The code

    stet test                                  # needs Chromium
    stet test --scripts                        # checks the built page too, which needs Python 3.10
    stet prove
    stet run --release slow/every_gulp.stet    # takes about three minutes
    stet run --release slow/many_encores.stet  # takes about ten

The program is in site/src, and begins in `app`.

- **The rules** have no vars or views. `round` joins the `flock` of sparks to the `band` of alarms,
  and `pepper` lays out the tongues. `encore` judges the calls that `call` draws. `bandleader` is
  the computer player, and `errand` plans its drags. `advice` and `reading` work out what a player
  is told, and `records` holds the bests.
- **The state** is in five files. `game` runs the round, `hand` follows the player's presses, and
  `commands` has the shortcuts. `focus` gives the tongue the keys, and `double_click` remembers the
  last click on a button.
- paint/ draws the canvas, music/ has the tunes and the synthesizer, and views/ has the markup.
- **Most tests** lie beside the file that they test. encore_round.tests plays encores on the rules
  alone, encore_page.tests plays them on the page, and keys.tests has the keyboard. Tests of the
  rules share the fixtures in staging.tests and at the top of round.tests, and page tests share
  playing.tests.
- **The scripts** in test/ check what page tests can't hear or read. They run the built page in
  Chromium, with probe.js and a script of their own in it, and render its sound on their own clock.

It uses Stet's look, icons, dialog, tooltips and shortcuts. It leaves out toasts, since its advice
and its results have to stay for as long as they're true, and mustn't cover the tongue on a phone.
