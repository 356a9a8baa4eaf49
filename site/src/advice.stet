// The one thing that it would most help the player to hear now.
import ./pepper { Pepper }
import ./reading { Reading }
import ./round { Round }

table opening(pepper: Pepper) -> Str {
  :jalapeno      => "Press on the sparks, and drag a herd into each ring. Its tag says how many it needs."
  :cayenne       => "The spiky ring is touchy. Park a herd just outside it, and sweep it in last."
  :piri_piri     => "Two touchy rings, far from the flock. Park a herd by each before you ring either."
  :scotch_bonnet => "Park three herds, and save the ring with the fewest beats for last."
  :fatalii       => "Sparks are getting scarce. Start a drag at the flock's edge to take a smaller herd."
  :ghost         => "The whole band! Park a herd by all four spiky rings, and then run one quick lap."
}

pub fn advice(round: Round, readings: [Reading]) -> Text {
  if not round.is_bitten {
    return "Bite the chili, herd its sparks into the rings, and get the whole band playing."
  }

  if round.band.is_in_chorus() {
    return "Full chorus! The band plays on for as long as you like."
  }

  if round.is_too_cool() {
    return "The yogurt has left too few sparks for a full chorus."
  }

  if round.band.together > 0 { return "That's everyone! Hold it for one bar." }

  if readings.first_where(reading => reading.status() == :numb) is some(numb) {
    return "{numb.seat.player.title}: numb! Drag the sparks out for a rest, or spoon on yogurt."
  }

  opening(round.pepper)
}
