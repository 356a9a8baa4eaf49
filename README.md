# The Chili Alarm Band

A game in a web page. One bite spills a thousand sparks across a wax-print tongue. Herd them into
the marigold rings, each of which adds a bell, a drum or a whistle to a dance tune, and keep the
whole band going for a bar. Then play an encore, in which the dancers call the tune. There are six
peppers, each with its own cloth and tune.

    stet run --watch                           # serves the page
    stet test                                  # needs Node 22.15 or later, and Chromium
    stet test --scripts                        # checks the built page too, which needs Python 3.10
    stet prove
    stet run --release slow/every_gulp.stet    # takes about three minutes
    stet run --release slow/many_encores.stet  # takes about ten

It's written in Stet, whose pages are experimental. It has only been tried in Chromium.

## How to play

- **Drag** to carry sparks along in a ripple. A quick slash cuts through them instead. On a keyboard,
  steer with the arrows and hold Space.
- A ring's tag shows the sparks that it has and needs, and then the beats that it has left. **Spiky
  rings are touchy,** so park a herd beside each, and sweep those in last.
- The number by the hand's circle is how many sparks are inside it.
- A numb ring recovers after four beats without its crowd, which needn't be in a row. Its tag gives
  its name until then, and so does every tag during a pause.
- **Water** (W) flings every spark across the tongue. **Yogurt** (Y) on the middle of a ring refreshes
  it at once, and puts out every spark that it touches during the beat that it takes to soak in.
  So the price on the spoon is the least that it will cost.
- **Show me** starts over, and has a bandleader play the tongue. That round sets no best time or
  score, even if you take it over, and however many encores it has.
- **Encore** (E) is offered after the chorus, and **Encore again** (E) on each "Encore over" sign,
  while there are sparks enough for every ring. If the bandleader won the chorus, it plays each
  encore too, until you take over.

### The encore

- The first keeps the tongue, and the sparks where they lie. Every alarm starts it fresh and ringing,
  and then the ordinary rules apply again.
- The dancers call for some of the band. A call is answered, and scores one, when just those players
  have rung for one unbroken bar since it was made. A numb player is silent.
- A ring that's called has a green hoop, and any other is struck through. One that has to change
  says "Join" or "Stop". The band's list says the same, and the score hangs on the upper lip.
- Every fourth call is for everyone. The others are drawn afresh: at least one player, not everyone,
  two touchy ones at most, and never the same as the call before.
- Each call comes on the first beat that it can. The first allows 60 beats, and each later one 3
  fewer, down to 8. A pause or the help stops that clock.
- The third miss ends it. So does yogurt that leaves fewer sparks than all the rings need, though a
  bar under way may finish first, and counts.
- **Encore again** is the same round, with no new bite. Each spark goes back to where it lay when the
  chorus was won, every alarm is fresh, and the band strikes up on the next beat. The calls are drawn
  afresh, from call 1, with no score and no misses.
- Each pepper keeps the best score of any one encore, which is saved the moment that it's beaten. No
  encore changes a best time.

## Its rules

No rule rests on a check at run time. The proofs are about calls that return, so they don't rule out
a panic. They trust a few short definitions, which are only tested: when a spark is inside a circle,
when a ring is touchy, and when a call is being met, which is while just its players are ringing.

A tick is the game's smallest step, and there are 24 in a beat and 96 in a bar. Distances are in the
picture's units, in which the tongue is 680 wide.

### There is only ever one chili

- **Proved:** After the bite, the sparks on the tongue and those lost to yogurt add up to 1,000, in
  an encore too. A second bite does nothing, and starting an encore adds no spark, brings none back
  and removes none.
- **Only tested:** That the sparks stay on the tongue, that they're drawn, and the count on the page.

### Only yogurt removes sparks, and only those that it touches

- **Proved:** A spoonful removes just the sparks within 58 of its middle. For one beat afterward,
  whatever other spoonfuls land, it stays where it fell and removes just those that end a tick in that
  same circle. No other move in a round removes any. Water throws every spark into the air, and loses
  none. The compiler checks that only the code which ends a press on the tongue spoons out yogurt.
- A flung spark that clips a dollop's edge between two ticks isn't put out.
- **Only tested:** That this takes the spoon in hand and a press that starts on the tongue or its hem,
  that the spoon shows where it will land and what it costs, that a dollop is drawn at its real size,
  and that water spreads the sparks everywhere.

### The spoon's whole price can be read

It stands above the spoon, and moves beside it near the teeth, or near the top of the window on a
page that's been scrolled.

- **Only tested:** test/spoon_price.py holds the spoon all over the tongue, with three digits in its
  price, at the tongue's sizes in windows 320 by 568, 568 by 232 and 1280 by 800. The price is close
  to the spoon, inside the picture and the window's top, and clear of the scoreboard and every sign.

### Every tongue can reach full chorus

- **Proved:** Its alarms need at most 750 sparks, and its rings lie on the tongue without
  overlapping. Before the win, fresh alarms that are kept crowded reach the chorus within five beats.
  Tired or numb ones do too, if every ring is first left short of sparks for five beats.
- **Proved:** Before the win, and outside the winning bar, a round counts as lost just when yogurt has
  left fewer sparks than the rings need. No tick takes a round from lost to won.
- **Only tested:** That a round isn't called lost while its winning bar is under way, and that a lost
  round stays lost.
- **Only tested:** That the sparks can be herded into the rings in time. The bandleader only drags,
  and wins all six tongues:
  - from the bite;
  - after one alarm or all of them have gone numb, and after one rescue by yogurt;
  - after a gulp of water, by beat 300. `stet test` gulps at five or more moments on each tongue, and
    slow/every_gulp.stet at every tick of its play. The worst takes it until beat 280.

  That doesn't show that every position can be won, least of all one with barely enough sparks.

### A call scores once, and only for a whole bar within its time

- **Proved:** A call scores one if just its players ring for one unbroken bar, after it's made and
  within its beats. Otherwise it scores nothing, and is one miss when its time is up. There's no other
  way to score. Calls come on the first beat that they can, allow the beats given above, and keep the
  limits on who is called.
- **Proved:** An encore is on offer just in the chorus or after one that ended in three misses, and
  with sparks enough for every ring. Each starts at call 1, with no score, no misses and every alarm
  fresh. It's never a chorus itself. It ends just at the third miss, or when sparks are short and no
  call is being met, and after that its score never changes.
- **Proved:** The first encore starts with every alarm ringing, and moves no spark. A later one sets
  each spark that's left down where it lay at the end of the tick that won the chorus.
- **Proved:** Adding a score to the records keeps the higher one, and changes no best time and no
  other pepper's score.
- **Only tested:** That calls vary, that a pause or the help stops the clock, that a score is saved
  at once and never after help, however many encores a round has, that the page saves no time in an
  encore, that older best times load, and all that's shown and heard.
- **Encore again isn't promised to strike up the whole band.** It's tested to, after the bandleader's
  win on each tongue. But a ring stays silent if yogurt has thinned its herd, or if water or a drag
  took the herd out during the last beat before the win.

### The bandleader answers six calls

- **Only tested:** By dragging alone, it answered six calls in every one of 6,000 encores, 500
  first and 500 second ones on each tongue, and missed at most one on the way. slow/many_encores.stet
  plays those, each after the bandleader's own win or first encore, and a wait of up to two minutes.
  `stet test` plays 21.
- That's no promise for every encore, or for one after water or yogurt. **Late calls aren't promised
  to be answerable** by anyone: eight beats may be too few to move the herds.

### Alarms join on the beat

- **Proved:** In an encore too, an alarm starts only on a beat, and only with enough sparks in its
  own ring. Starting an encore starts or stops none. A quiet one that's crowded on a beat does start.
- **Proved:** For a page's first eleven days open, the time that's worked out for a note is never in
  the past. It keeps to the tune even if a frame is up to 40 ms early or late, compared with the frame
  that set the rhythm.
- **Only tested:** That each instrument plays its whole part, and that notes are heard at those
  times. test/rhythm.py times them to 3 ms, through uneven frames, a pause and a slow speaker.
- The music is 50 ms behind the picture, and its rhythm isn't promised below 25 frames a second.
- An alarm has joined when it starts to spin. A rest in its part belongs to the tune, so its first
  note may come later.

### Alarms visibly fade before going numb, and loudness follows strength

- **Proved:** In an encore too, an alarm's strength falls by at most one step of 96 in a tick, and it
  goes numb only from the last step, so that takes four beats of ringing. The code that draws any
  ring's rim and motif is given a color that goes from marigold to ash with that strength. Each of its
  notes is given that strength as its volume.
- **Only tested:** What reaches the screen and the speaker. Page tests read the pixels of a touchy
  ring, and of a long-lasting drum, bell and whistle, as they fade. test/loudness.py measures a drum,
  a bell and a whistle all the way down to silence.

### A numb alarm needs a rest

- **Proved:** It starts no note. A rest takes four beats, and only time without its crowd counts.
  Yogurt refreshes just the alarms whose middles it covers, and nothing but time, yogurt and the start
  of an encore changes an alarm.
- **Only tested:** What its tag and the band's list say about it.

### An encore's advice names only a numb ring that's called

Before the win, the advice names the first numb, crowded ring in the band's list. In an encore, it
names the first that the open call wants. Any other numb ring has no effect on it, so that holds back
neither the call's words nor the warning.

- **Proved:** In an encore, the advice never begins by calling a player numb unless a call is open
  and includes that player. It names the first ring that it should, and in an encore with none it
  gives the call or the warning. Both give way just to the spoon, the bandleader, a bar that's under
  way, and the end of the round or the encore.
- **Only tested:** The words of the call, the rest of those for a numb ring, and that the page shows
  them.

### The page warns when sparks run short

The spare is the sparks on the tongue less those that the rings need, and is never shown below 0.
With fewer than 200 to spare, a warning takes the place of the pepper's opening advice, or of the
words of an encore's call, and the advice for a numb ring stops recommending yogurt. All other advice
comes before the warning. Except in the chorus, the advice for a spoon in hand ends with the spare.

200 is a rule of thumb, and no promise that a round with more can be won. The warning only tells: it
never ends a round or refuses a move.

- **Proved:** The advice counts as a warning just when the rings can be filled with fewer than 200
  sparks left over, unless the spoon is in hand, the bandleader is playing, there's a numb ring to
  name, the chorus or its bar is under way, a call is being met or the encore is over. It never does
  before yogurt has put out a spark, in the chorus, or once the round is lost.
- **Only tested:** The words and numbers in all advice, and that the page shows it, knows of the spoon
  and the bandleader, and keeps the warning off the tongue. So is that a warned round can be won.

### A running round gets the keys back

After any click, double click, button or shortcut that leaves the round running, and after the help
closes on one, the arrows and Space work on the tongue. If a key did it, the whole tongue also scrolls
into view. A click or a tap scrolls nothing, except that a new pepper brings the top of the page into
view, and an encore its scoreboard.

- **Only tested:** All of that, for every button by mouse, finger, Enter and Space. The same tests
  see that the press which works a button doesn't press on the tongue, and that Tab reaches every
  button.
- Steering with the arrows and Space isn't a shortcut, and scrolls nothing.
- Where the second half of a double click lands on a button that has just appeared, Stet drops it.
  A finger that lands 30 pixels from its first tap does work that button.

### A button's second click never presses on the tongue

A press is the second half of a double click or tap if it begins within half a second of a click or
tap on a button, and within 40 pixels of it in the window. The tongue ignores it. A click outside the
help, which closes it, counts as one on a button. Any other press works, however quick.

- **Only tested:** That rule, by mouse and finger, on each side of both limits. The tests also press
  twice on every button that's there during "Show me", its pause and the help, and see that no yogurt
  falls and that the bandleader plays on.

### Tags stand clear of each other

- **Only tested:** test/tag_layout.py reads every tag as the bandleader plays each tongue and as an
  encore starts, both running and paused, at the tongue's sizes in windows 320, 390 and 1280 wide,
  with three digits in each count. There's cloth between any two, and none is cut off. It uses the
  font of the machine that runs it. On a phone, a tag with a name may cover the edge of another ring.
- A tag's letters are 10 pixels high at 320 by 568. Where a short window makes the tongue smaller than
  it is there, they shrink with it.

Page tests also cover the mouse, touch and keys, pausing, best times and the layout. They can't hear,
so the scripts in test/ run the built page in Chromium, and render its sound on a clock of their own.
Nothing tests a real audio device. test/wiped_canvas.py checks that the picture comes back after the
browser resets its graphics, and test/herd_count.py that the hand's number counts the sparks that are
drawn in its circle.

## Limits

- **Water or a drag in the chorus's last beat** still wins, but Encore again puts the sparks back
  where that left them. So those rings start each later encore silent, until a new bite.
- **Yogurt's cost lasts into later encores.** A ring whose herd it took starts each of them silent.
- **Letting go of the spoon off the tongue doesn't call it off.** If the press began on the tongue,
  the yogurt lands on the nearest edge.
- **Yogurt in the chorus can withdraw the encore.** If it leaves fewer sparks than the rings need,
  "Encore" goes, and nothing warns of that or says why.
- **In a very short window, the scoreboard runs off the top.** At 640 by 280 it does during a pause,
  and at 568 by 232 during play too. It fits at 568 by 320.
- **With a large browser font, a phone's page is wider than its screen.** At 320 wide, letters of 20
  pixels push the help's button partly off the edge, and 24 wholly.

## Choices where the brief was silent

- A full chorus is every alarm ringing together for one bar. After that the round is won, and the
  band plays on without tiring, even if water or yogurt empties its rings, until an encore starts.
- Yogurt can leave too few sparks to win. The page then says so, and offers another try.
- Starting over, or choosing another pepper, clears the tongue before the next bite.
- E does nothing during a pause, when the chorus's sign isn't showing.
- An alarm can go numb between beats, so a call can be answered between them. The next then waits for
  the beat, and no ring is marked meanwhile.
- If a bar that's under way outlasts the sparks and then runs out of time, that's a miss, and the sign
  says "Too much yogurt" even if it was the third.
- "That's the call!" comes before the bandleader's advice and the spoon's, though the spoon still adds
  the spare.
- A best encore of 0 isn't shown beside a pepper.
- There's only one chili, so Encore again brings back no spark that yogurt has put out, and yogurt
  that's still soaking puts out any that go back into it.
- Alarms only join on the beat, and with their crowd. So after Encore again a silent one waits for
  the beat, and stays silent if its herd is too small, as it may be after yogurt.
- Yogurt that leaves too few sparks while "Encore over" is showing withdraws Encore again, as it does
  Encore.
- Taking over from the bandleader lasts for that encore. It starts the next one again.

## The code

It's all in site/src.

- **Rules,** with no vars or views: `round` joins the `flock` of sparks to the `band` of alarms, and
  `pepper` lays out the tongues. `encore` judges the calls that `call` draws. `bandleader` is the
  computer player.
- **State:** `game`, `hand` and `commands`.
- paint/ draws the canvas, music/ has the tunes and the synthesizer, and views/ has the markup.

It uses Stet's look, icons, dialog, tooltips and shortcuts. It leaves out toasts, since its advice and
its results have to stay for as long as they're true, and mustn't cover the tongue on a phone.
