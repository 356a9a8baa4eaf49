# Reviews

## 2027-01-08, of 3df2dac

I played the built page in Chromium, by mouse, keys and touch. I tried double clicks on the signs and
the help, every shortcut while the help is open, the help in mid-drag, the signs in 33 window sizes,
two tabs, storage that's full, blocked or damaged, a browser with no sound, and about 2,200 random
steps. On the rules alone, the bandleader won all of 1,200 rounds with one or two random gulps, and
I followed each through a failed encore and Encore again. I didn't listen to the sound.

No spark was gained, no best was lost or wrongly set, and nothing panicked. There are two small bugs.

### Bugs

1. **A double click on the help's "Got it" spoons out yogurt.**
   - Input: At 1280 by 800, with a mouse, win Jalapeño and take the encore. Press Y, open the help,
     and double-click the middle of "Got it".
   - Right: The help closes, with 1,000 sparks and the spoon still in hand. The player aimed at a
     button and couldn't see the spoon or its price, and yogurt can't be taken back. README.md says
     that the press which works a button doesn't press on the tongue.
   - Seen: A spoonful lands on the big drum, which lies under the button. 869 sparks are left, and
     the drum stops at 31 / 110. Just after the bite on Piri-piri, it cost 147 to 182 sparks. With no
     spoon, during "Show me", the same double click takes over from the bandleader. A double tap at
     320 or 390 wide cost nothing.
2. **A double click on "Carry on" leaves the keys on "Encore".**
   - Input: Win Jalapeño, press P, double-click "Carry on", and then press Space.
   - Right: The arrows and Space work on the tongue, as README.md promises after any click that leaves
     the round running.
   - Seen: The round runs, but the focus is on the sign's "Encore" button, and Space starts an encore.
     On "Encore over" the focus is also left on a button. It happens at 1280 by 800 and 1366 by 640
     with a mouse, and at 390 by 664 and 320 by 568 with a double tap.

### For the owner to decide

- **Encore again can start with players silent, every time, with no yogurt used.** The ticket says
  that the band strikes up. But a chorus is still won if a herd leaves during its last beat, and the
  sparks go back to where they lay at that moment. On Jalapeño, press W two seconds after "That's
  everyone!" appears. You win, but each Encore again then has 0 of 3 playing a bar later, with about
  45 sparks in each ring. Dragging the whistle's herd out in that beat leaves it at 15 / 100. Only a
  new bite cures it. README.md allows a small herd to stay silent, but named only yogurt as the cause.
- **A rescue by yogurt lasts into every later encore of the round.** One spoonful on Jalapeño's big
  drum left it silent at 3 / 110 after Encore again, with 796 sparks on the tongue. README.md gives
  this as a choice, but the help says only that the herds are put back.
- **Dragging the spoon off the tongue doesn't call it off.** Press on the tongue with the spoon, and
  let go over the band's list. The yogurt lands on the nearest edge, where it cost 2 sparks.
- **In a very short window, the scoreboard runs off the top.** At 640 by 280 a pause hides half of
  it, and at 568 by 232 it's clipped during play too. It fit at 568 by 320 and every taller size.
