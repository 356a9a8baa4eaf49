// The one thing that it would most help the player to hear now.
import ./call
import ./encore { Encore }
import ./pepper { Pepper }
import ./player { Player }
import ./reading { readings }
import ./round { Round }

// This is a rule of thumb. A round with more to spare may still be too hard to win.
const comfortable_spare = 200

pub data Advice { text: Text, is_warning: Bool = false }

type Topic =
  | call_met
  | spoon
  | leader
  | bite
  | chorus
  | encore_over
  | lost
  | last_bar
  | numb(Player)
  | warning
  | call(Encore)
  | opening

table opening(pepper: Pepper) -> Str {
  :jalapeno      => "Press on the sparks, and drag a herd into each ring. Its tag says how many it needs."
  :cayenne       => "The spiky ring is touchy. Park a herd just outside it, and sweep it in last."
  :piri_piri     => "Two touchy rings, far from the flock. Park a herd by each before you ring either."
  :scotch_bonnet => "Park three herds, and save the ring with the fewest beats for last."
  :fatalii       => "Sparks are getting scarce. Start a drag at the flock's edge to take a smaller herd."
  :ghost         => "The whole band! Park a herd by all four spiky rings, and then run one quick lap."
}

// `has_leader` is true while the bandleader is playing.
pub fn advice(round: Round, has_spoon: Bool = false, has_leader: Bool = false) -> Advice {
  // Each of these comes before a numb ring, and so before the warning.
  spec is_bar_or_chorus = round.band.together > 0 or round.is_call_met()
  spec is_busy = has_spoon or has_leader or is_bar_or_chorus or round.is_encore_over()

  // It warns just when the rings can still be filled, but barely, and there's nothing else to say.
  spec is_barely_enough = 0 <= round.spark_count() - round.seats.sum(seat => seat.need) < 200
  spec is_overwhelmed = any i in 0..round.seats.size { needs_rescue(round, i) }
  claim result.is_warning == (is_barely_enough and not is_busy and not is_overwhelmed)

  // Nobody is warned who has lost nothing to yogurt, or whose round is already won or lost.
  claim if result.is_warning {
    round.quenched > 0 and not round.band.is_in_chorus() and not round.is_lost_to_yogurt()
  }

  // When all else is calm, it names the first ring that needs a rescue, or else gives the call.
  spec is_calm = round.is_bitten and not round.is_lost_to_yogurt() and not is_busy
  claim every i, seat in round.seats {
    if is_calm and needs_rescue(round, i) and not (any j in 0..i { needs_rescue(round, j) }) {
      result.text.starts_with("{seat.player.title}: numb!")
    }
  }

  claim if round.encore is some(encore) and is_calm and not is_overwhelmed {
    result.is_warning or result.text == announcement(round, encore)
  }

  // Nobody is sent to rescue a player whom the dancers don't want.
  claim every player: Player {
    if round.encore is some(encore) and result.text.starts_with("{player.title}: numb!") {
      encore.stage == :calling
        and any i, seat in round.seats { seat.player == player and encore.called[i] }
    }
  }

  topic = first_topic(round, has_spoon, has_leader)
  text = words(topic, round)
  if has_spoon and not round.band.is_in_chorus() {
    return Advice { text: "{text} Sparks to spare: {spare(round)}." }
  }

  Advice { text, is_warning: topic is :warning }
}

// Whether a ring is numb and crowded, and has to play, which in an encore takes an open call.
spec fn needs_rescue(round: Round, seat: Int) -> Bool {
  alarm = round.band.alarms[seat]
  is_wanted = if round.encore is some(encore) {
    encore.stage == :calling and encore.called[seat]
  } else {
    true
  }

  is_wanted and alarm.phase == :numb and round.crowds()[seat] >= alarm.need
}

// This is the order in which advice comes.
fn first_topic(round: Round, has_spoon: Bool, has_leader: Bool) -> Topic {
  if round.is_call_met() { return :call_met }
  if has_spoon { return :spoon }
  if has_leader { return :leader }
  if not round.is_bitten { return :bite }
  if round.band.is_in_chorus() { return :chorus }
  if round.is_encore_over() { return :encore_over }
  if round.is_lost_to_yogurt() { return :lost }
  if round.band.together > 0 { return :last_bar }
  if first_numb(round) is some(player) { return :numb(player) }
  if has_little_to_spare(round) { return :warning }
  if round.encore is some(encore) { return :call(encore) }
  :opening
}

// In an encore, a silent ring is only a problem while a call wants it.
fn first_numb(round: Round) -> Player? {
  missing = readings(round).first_where(reading => {
    reading.status() == :numb and (round.encore is none or reading.is_called == true)
  })

  missing?.seat.player
}

fn words(topic: Topic, round: Round) -> Text {
  match topic {
    :call_met => "That's the call! Hold it for one bar."
    :spoon =>
      "Drop the yogurt on the middle of a ring to refresh it. Every spark that it touches is lost."
    :leader => "The bandleader is showing you how. Press on the tongue to take over."
    :bite => "Bite the chili, herd its sparks into the rings, and get the whole band playing."
    :chorus => "Full chorus! The band plays on for as long as you like."
    :encore_over if round.offers_encore() =>
      "The encore is over. Choose “Encore again” for another go at the calls."
    :encore_over => "The encore is over. Play the pepper again for another."
    :lost => "The yogurt has left too few sparks for a full chorus."
    :last_bar => "That's everyone! Hold it for one bar."
    :numb(player) => {
      other_way = if has_little_to_spare(round) { "" } else { ", or spoon on yogurt" }
      "{player.title}: numb! Drag the sparks out for a rest{other_way}."
    }
    :warning => warning(spare(round))
    :call(encore) => announcement(round, encore)
    :opening => opening(round.pepper)
  }
}

fn announcement(round: Round, encore: Encore) -> Text {
  if encore.stage != :calling { return "Here comes call {encore.number()}." }
  if not encore.called.has(false) { return "The dancers call for the whole band!" }

  names = call.players(encore.called, round.seats).map(seat => seat.player.title)
  "The dancers call for: {names.join(", ")}. Nobody else!"
}

fn spare(round: Round) -> Int { max(round.spark_count() - round.sparks_needed(), 0) }

// This is true long before the round lacks sparks.
fn has_little_to_spare(round: Round) -> Bool { spare(round) < comfortable_spare }

fn warning(count: Int) -> Text {
  sparks: Text = if count == 0 { "No sparks" } else { "Only {count.with_noun("spark", "sparks")}" }
  "{sparks} to spare, so a full chorus will be hard. Gather the strays, or start over."
}
