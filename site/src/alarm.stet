// One heat alarm: when it rings, how it fades, and how it goes numb and recovers.
import ./beat { ticks_per_beat }

// An alarm fades through its last four beats, and needs four beats of rest once it's numb.
pub const fade_ticks = 4 * ticks_per_beat
pub const rest_ticks = 4 * ticks_per_beat

// How many sparks it takes to set an alarm off.
pub type Need = Int where 1 <= it <= 1000

// How many beats a fresh alarm can ring for. Even the touchiest starts in full color.
pub type Stamina = Int where 6 <= it <= 1000

pub type Phase = quiet | ringing | numb

pub type Alarm {
  pub readonly need: Need,
  pub readonly stamina: Stamina,
  pub readonly phase: Phase = :quiet,
  // The ticks of ringing that it has left.
  pub readonly energy: Int,
  // The ticks of rest that it has had since it went numb.
  pub readonly rested: Int = 0,
}
  claim 0 <= @energy <= @stamina * ticks_per_beat
  claim (@phase == :numb) == (@energy == 0)
  claim 0 <= @rested < rest_ticks
  claim @phase == :numb or @rested == 0

pub fn Alarm.new(need: Need, stamina: Stamina) -> Alarm {
  claim result.phase == :quiet and result.is_fresh() and result.vigor() == fade_ticks

  Alarm { need, stamina, energy: stamina * ticks_per_beat }
}

pub fn Alarm.full_energy(self) -> Int { @stamina * ticks_per_beat }

pub fn Alarm.is_fresh(self) -> Bool { @energy == @full_energy() }

// How strong its color and its sound are, from `fade_ticks` down to 0.
pub fn Alarm.vigor(self) -> Int { min(@energy, fade_ticks) }

pub fn Alarm.is_fading(self) -> Bool { @phase == :ringing and @vigor() < fade_ticks }

// Lets one tick pass, with `crowd` sparks inside the ring.
pub fn Alarm.tick(edit self, crowd: Int, is_on_beat: Bool) {
  spec before = old self
  claim @need == before.need and @stamina == before.stamina

  // It joins just when it's crowded on a beat, and plays until a beat finds it short of sparks.
  claim if before.phase == :quiet { (@phase == :ringing) == (is_on_beat and crowd >= @need) }
  claim if before.phase == :ringing { (@phase == :quiet) == (is_on_beat and crowd < @need) }

  // Ringing wears it out, and nothing else does.
  claim if before.phase == :ringing and @phase != :quiet {
    @energy == before.energy - 1
  } else {
    @energy >= before.energy
  }

  // Numbness never comes as a surprise: the alarm passes through every shade on the way.
  claim @vigor() >= before.vigor() - 1
  claim if @phase == :numb and before.phase != :numb { before.is_fading() and before.vigor() == 1 }

  // Only time away from the crowd counts as rest, and four beats of it make it as good as new.
  claim if before.phase == :numb {
    if crowd >= @need {
      self == before
    } else if before.rested + 1 < 96 {
      @phase == :numb and @rested == before.rested + 1
    } else {
      @phase == :quiet and @is_fresh()
    }
  }

  is_crowded = crowd >= @need
  match @phase {
    :quiet if is_on_beat and is_crowded => @phase = :ringing
    :quiet => @energy = min(@energy + 2, @full_energy())
    :ringing if is_on_beat and not is_crowded => @phase = :quiet
    :ringing => @wear()
    :numb => if not is_crowded { @rest() }
  }
}

fn Alarm.wear(edit self) {
  require @phase == :ringing

  @energy -= 1
  if @energy == 0 { @phase = :numb }
}

fn Alarm.rest(edit self) {
  require @phase == :numb

  if @rested + 1 < rest_ticks { @rested += 1 } else { @refresh() }
}

// Gives it all of its energy back. One that was numb still has to wait for a beat to join.
pub fn Alarm.refresh(edit self) {
  claim @is_fresh() and @need == old @need and @stamina == old @stamina
  claim (@phase == :ringing) == (old @phase == :ringing)

  @energy = @full_energy()
  @rested = 0
  if @phase == :numb { @phase = :quiet }
}
