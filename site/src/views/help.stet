// The rules, for a player.
import widgets/dialog
import widgets/shortcuts
import ../commands

pub view Help(on.close) {
  <dialog.Dialog class="panel help" aria-label="How to play" on.close={on.close()}>
    <h2 tabindex="-1" autofocus>"How to play"</h2>
    <p>
      <b>"Herd. "</b>
      "Press and drag to carry sparks along in a ripple. A quick slash cuts through them instead. "
      "The number by your hand is how many sparks are in its circle. "
      "On a keyboard, steer with the arrows and hold Space to press."
    </p>
    <p>
      <b>"Ring. "</b>
      "A ring with enough sparks joins in on the next beat. Keep them all going for a bar to win."
    </p>
    <p>
      <b>"Rest. "</b>
      "A ring that plays too long fades and goes numb, until you lead its sparks away for four beats. "
      "The spiky ones tire quickly, so park herds beside them and sweep those in last."
    </p>
    <p>
      <b>"Cool off. "</b>
      "Water flings the sparks everywhere. Yogurt on the middle of a ring refreshes it at once, "
      "but every spark that it touches as it soaks in is gone for good."
    </p>
    <p>
      <b>"Encore. "</b>
      "After a full chorus, the dancers call the tune. To score, keep just the rings with a green hoop "
      "going for a bar, and those that are struck through silent, before the beats run out. "
      "Each call allows fewer beats, and every fourth is for everyone. "
      "Three misses end the encore, and so does too much yogurt. "
      "After three misses, “Encore again” puts the herds back where they won the chorus, "
      "and starts afresh from the first call."
    </p>
    <shortcuts.Sheet commands={commands.all}/>
    <button class="primary" on.click={on.close()}>"Got it"</button>
  </dialog.Dialog>
}
