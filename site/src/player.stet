// The members of the band. A family shares a motif on the cloth.
pub type Family = bell | drum | whistle

pub table Player | title: Str     | family: Family {
  big_drum       | "Big drum"     | :drum
  iron_bell      | "Iron bell"    | :bell
  tin_whistle    | "Tin whistle"  | :whistle
  log_drum       | "Log drum"     | :drum
  chimes         | "Chimes"       | :bell
  talking_drum   | "Talking drum" | :drum
  ankle_bells    | "Ankle bells"  | :bell
  pea_whistle    | "Pea whistle"  | :whistle
}
