# Reviews

## 2027-01-08, of 3df2dac

I played the built page in Chromium, by mouse, keys and touch. I tried double clicks on the signs and
the help, every shortcut while the help is open, the help in mid-drag, the signs in 33 window sizes,
two tabs, storage that's full, blocked or damaged, a browser with no sound, and about 2,200 random
steps. On the rules alone, the bandleader won all of 1,200 rounds with one or two random gulps, and
I followed each through a failed encore and Encore again. I didn't listen to the sound.

No spark was gained, no best was lost or wrongly set, and nothing panicked. There are two small bugs.

### Bugs

1. **A double click on the help's "Got it" spoons out yogurt.**
   - Input: At 1280 by 800, with a mouse, win Jalapeño and take the encore. Press Y, open the help,
     and double-click the middle of "Got it".
   - Right: The help closes, with 1,000 sparks and the spoon still in hand. The player aimed at a
     button and couldn't see the spoon or its price, and yogurt can't be taken back. README.md says
     that the press which works a button doesn't press on the tongue.
   - Seen: A spoonful lands on the big drum, which lies under the button. 869 sparks are left, and
     the drum stops at 31 / 110. Just after the bite on Piri-piri, it cost 147 to 182 sparks. With no
     spoon, during "Show me", the same double click takes over from the bandleader. A double tap at
     320 or 390 wide cost nothing.
2. **A double click on "Carry on" leaves the keys on "Encore".**
   - Input: Win Jalapeño, press P, double-click "Carry on", and then press Space.
   - Right: The arrows and Space work on the tongue, as README.md promises after any click that leaves
     the round running.
   - Seen: The round runs, but the focus is on the sign's "Encore" button, and Space starts an encore.
     On "Encore over" the focus is also left on a button. It happens at 1280 by 800 and 1366 by 640
     with a mouse, and at 390 by 664 and 320 by 568 with a double tap.

### For the owner to decide

- **Encore again can start with players silent, every time, with no yogurt used.** The ticket says
  that the band strikes up. But a chorus is still won if a herd leaves during its last beat, and the
  sparks go back to where they lay at that moment. On Jalapeño, press W two seconds after "That's
  everyone!" appears. You win, but each Encore again then has 0 of 3 playing a bar later, with about
  45 sparks in each ring. Dragging the whistle's herd out in that beat leaves it at 15 / 100. Only a
  new bite cures it. README.md allows a small herd to stay silent, but named only yogurt as the cause.
- **A rescue by yogurt lasts into every later encore of the round.** One spoonful on Jalapeño's big
  drum left it silent at 3 / 110 after Encore again, with 796 sparks on the tongue. README.md gives
  this as a choice, but the help says only that the herds are put back.
- **Dragging the spoon off the tongue doesn't call it off.** Press on the tongue with the spoon, and
  let go over the band's list. The yogurt lands on the nearest edge, where it cost 2 sparks.
- **In a very short window, the scoreboard runs off the top.** At 640 by 280 a pause hides half of
  it, and at 568 by 232 it's clipped during play too. It fit at 568 by 320 and every taller size.

## 2027-01-08, second review, of d00833e

The code is as it was for the review above, so its two bugs still stand. I looked where it didn't, in
the built page in Chromium:

- 4,800 random steps in which presses overlap: held keys, three fingers, three mouse buttons,
  cancelled touches, and a window that turns or resizes in mid-drag.
- Signs and the spoon together, double clicks during "Show me" and on the peppers, a click outside
  the help with the spoon in hand, and shortcuts from a disabled button or with Caps Lock.
- Dark mode, forced colors, reduced motion, larger browser fonts, and windows from 1 by 1 to 4K.
- All six tunes, rendered from the bite into an encore. None clips, and the loudest peak is 0.82. I
  measured them, and didn't listen.
- Twelve minutes of Ghost pepper's chorus in real time, with sound on. It didn't slow down, and neither
  its memory nor its count of audio nodes kept growing.

No spark was gained, none was lost without yogurt, no press stuck, and nothing panicked. There are two
more small bugs.

### Bugs

1. **A sign hides the spoon's price.**
   - Input: At 320 by 568, choose Ghost pepper and "Show me", and wait for "Full chorus!". Take the
     spoon, and hold it on the middle of the Chimes' ring. Slide it up by half the ring's radius, and
     let go.
   - Right: The price can be read before the yogurt lands. README.md says that the spoon shows what it
     costs, and sparks that are lost here are missing from every encore of the round.
   - Seen: On the ring's middle, "costs 94+" is behind the sign, apart from the feet of its letters.
     Higher up there's no price to see at all, and the spoonful cost 91 sparks. At that higher place
     it's also wholly hidden at 1280 by 800, with a mouse. "Encore over" hides it in the same way.
2. **A double click on "Carry on" ends "Show me".**
   - Input: On Jalapeño, click "Show me", pause after two seconds, and double-click "Carry on".
   - Right: The bandleader plays on and wins, as it does after a single click. The advice says to
     press on the tongue to take over, and this press was on a button over the lips. README.md says
     that the press which works a button doesn't press on the tongue.
   - Seen: The bandleader is gone, the advice says "Press on the sparks", and twelve seconds later the
     band is still at 1 of 3. Only starting over brings it back. It happens at 1280 by 800 and 1920 by
     1080 with a mouse, and at 390 by 664, 320 by 568 and 844 by 390 with a double tap. In the
     bandleader's encore, the same double click at 1280 by 800 does no harm.

### For the owner to decide

- **Yogurt in the chorus can take the encore away, and nothing says so.** After "Show me" on Ghost
  pepper, spoon it onto the four lowest rings. That leaves 481 sparks of the 590 needed. "Encore"
  vanishes and E does nothing, while the sign still says "with 1,000 sparks" and the advice "The band
  plays on for as long as you like". README.md chooses to give no spare and no warning in the chorus.
- **In an encore, the advice suggests yogurt for a ring that should be silent.** Take Cayenne's encore
  over, and let the whistle go numb during a call that leaves it out. The list says "Stay out", but
  the call's words give way to "Tin whistle: numb! Drag the sparks out for a rest, or spoon on
  yogurt." Yogurt would cost its herd, and do nothing for that call.
- **With a larger browser font, a phone's page is wider than its screen.** With 20 pixels in place of
  16, the help's button is partly off the right edge at 320 wide. With 24 it's wholly off at 320 and
  360, and partly at 390.
