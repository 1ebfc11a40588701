// What a bird is, and what it can want.
import ./space { Height, Spot }
import ./suspicion { Patience }

// `sight` is in cells. A bird never flies above its `ceiling`, and notices a passenger when its
// suspicion reaches its `patience`.
pub table Species | sight: Int | ceiling: Height | patience: Patience {
  eagle           | 9          | 26              | 12
  hawk            | 7          | 17              | 10
  crow            | 5          | 11              | 9
  pigeon          | 7          | 7               | 12
}

// `speed` is in cells a turn.
pub table Want | speed: Int {
  watch        | 1
  roost        | 1
  grain        | 1
  glide        | 1
  climb        | 1
  descend      | 2
  stoop        | 2
  hunt         | 2
  shelter      | 2
  mob          | 2
  escape       | 1
}

// A bird flies to `target`, and the aim is done once it has spent `turns` turns there.
pub data Aim { want: Want, target: Spot, turns: Size = 0 }

pub fn Aim.is_done(self) -> Bool { @turns == 0 }

pub data Bird { species: Species, at: Spot, home: Spot, aim: Aim }

pub fn Bird.new(species: Species, home: Spot) -> Bird {
  Bird { species, at: home, home, aim: Aim { want: :watch, target: home } }
}
