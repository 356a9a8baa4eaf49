// What each voice is made of. There are no recordings.
import ../player { Player }
import ./sound { Voice }

pub type Wave = sine | triangle | square | noise

pub data Layer {
  wave: Wave = :sine,
  // Its frequency, as a multiple of the note's.
  ratio: F64,
  volume: F64,
  // The seconds that it takes to die away.
  decay: F64,
  // It starts at this multiple of its frequency, and slides to it.
  bend: F64 = 1.0,
  // A blown layer lasts as long as its note, and wavers this many times a second.
  is_blown: Bool = false,
  trill: F64 = 0.0,
}

pub fn layers(voice: Voice) -> List<Layer> {
  match voice {
    :band(player) => instrument(player)
    :pulse => [Layer { ratio: 1.0, volume: 0.1, decay: 0.07, bend: 1.5 }]
    :crunch => [
      Layer { wave: :noise, ratio: 3.0, volume: 1.2, decay: 0.22, bend: 4.0 },
      Layer { wave: :noise, ratio: 24.0, volume: 0.25, decay: 1.8, bend: 0.4 },
    ]
    :gulp => [
      Layer { ratio: 2.0, volume: 0.5, decay: 0.45, bend: 0.2 },
      Layer { wave: :noise, ratio: 6.0, volume: 0.5, decay: 1.1, bend: 0.2 },
    ]
    :plop => [Layer { ratio: 0.5, volume: 0.5, decay: 0.3, bend: 5.0 }]
    :cheer => [
      Layer { wave: :noise, ratio: 26.0, volume: 0.4, decay: 2.6 },
      Layer { wave: :triangle, ratio: 4.0, volume: 0.2, decay: 1.2, bend: 0.5 },
    ]
    :bravo => [
      Layer { wave: :noise, ratio: 12.0, volume: 0.5, decay: 0.35 },
      Layer { wave: :triangle, ratio: 4.0, volume: 0.25, decay: 0.7, bend: 0.75 },
      Layer { wave: :triangle, ratio: 6.0, volume: 0.15, decay: 0.9, bend: 0.67 },
    ]
    :groan => [
      Layer { wave: :square, ratio: 0.4, volume: 0.12, decay: 1.6, bend: 2.0 },
      Layer { wave: :triangle, ratio: 0.42, volume: 0.4, decay: 1.6, bend: 2.0, trill: 7.0 },
    ]
  }
}

fn instrument(player: Player) -> List<Layer> {
  match player {
    :big_drum => [
      Layer { ratio: 0.25, volume: 0.7, decay: 0.32, bend: 2.6 },
      Layer { wave: :noise, ratio: 3.0, volume: 0.35, decay: 0.05 },
    ]
    :log_drum => [
      Layer { wave: :triangle, ratio: 0.5, volume: 0.5, decay: 0.5 },
      Layer { ratio: 2.0, volume: 0.12, decay: 0.09 },
    ]
    :talking_drum => [
      Layer { ratio: 1.0, volume: 0.34, decay: 0.34, bend: 0.62 },
      Layer { wave: :noise, ratio: 6.0, volume: 0.4, decay: 0.06 },
    ]
    :iron_bell => [
      Layer { wave: :square, ratio: 2.0, volume: 0.05, decay: 0.16 },
      Layer { ratio: 2.0, volume: 0.14, decay: 0.34 },
      Layer { ratio: 5.4, volume: 0.06, decay: 0.12 },
    ]
    :chimes => [
      Layer { ratio: 2.0, volume: 0.13, decay: 0.8 },
      Layer { ratio: 1.0, volume: 0.08, decay: 0.5 },
      Layer { ratio: 8.0, volume: 0.03, decay: 0.16 },
    ]
    :ankle_bells => [
      Layer { wave: :noise, ratio: 20.0, volume: 0.4, decay: 0.13 },
      Layer { ratio: 11.3, volume: 0.04, decay: 0.16 },
      Layer { ratio: 15.1, volume: 0.03, decay: 0.16 },
    ]
    :tin_whistle => [
      Layer {
        wave: :triangle,
        ratio: 2.0,
        volume: 0.14,
        decay: 0.12,
        bend: 0.95,
        is_blown: true,
        trill: 5.5,
      },
      Layer { wave: :noise, ratio: 6.0, volume: 0.025, decay: 0.08, is_blown: true },
    ]
    :pea_whistle => [
      Layer { ratio: 8.0, volume: 0.05, decay: 0.06, bend: 0.9, is_blown: true, trill: 34.0 },
    ]
  }
}
