// How each species chooses its course. A bird is given only itself and what it sees, so it can't
// act on anything else.
import ./bird { Aim, Bird, Species, Want }
import ./sight { Sighting, Thing }
import ./space { Column, Spot }

const meal_turns = 2
const loft_turns = 2
const eyrie_turns = 3
const search_turns = 2
const hover_turns = 4
const sulk_turns = 6

// How near a hawk comes before a pigeon bolts.
const fright_distance = 4

pub spec fn is_natural(want: Want, species: Species) -> Bool {
  match species {
    :eagle => want is :watch | :glide | :climb | :descend
    :hawk => want is :watch | :stoop | :hunt | :roost | :escape
    :crow => want is :watch | :mob
    :pigeon => want is :watch | :grain | :roost | :shelter
  }
}

spec fn is_nearest(bird: Bird, seen: [Sighting], thing: Thing, at: Spot) -> Bool {
  seen.has(Sighting { thing, at }) and every other in seen {
    if other.thing == thing { bird.at.distance(at) <= bird.at.distance(other.at) }
  }
}

spec fn is_useful_lift(bird: Bird, sighting: Sighting) -> Bool {
  sighting.thing is :rising_air(top) and top > bird.at.y
}

spec fn is_nearest_lift(bird: Bird, seen: [Sighting], lift: Sighting) -> Bool {
  is_useful_lift(bird, lift) and every other in seen {
    if is_useful_lift(bird, other) { bird.at.distance(lift.at) <= bird.at.distance(other.at) }
  }
}

pub fn choose(bird: Bird, seen: [Sighting]) -> Aim {
  claim if is_natural(bird.aim.want, bird.species) { is_natural(result.want, bird.species) }

  // A pigeon that's free and hungry heads for the nearest grain in sight, if no hawk is near.
  claim if bird.species is :pigeon and bird.aim.is_done() and bird.aim.want is not :grain {
    is_afraid = any other in seen {
      other.thing == :bird(:hawk) and bird.at.distance(other.at) <= 4
    }

    if not is_afraid and any other in seen { other.thing == :grain } {
      result.want is :grain and is_nearest(bird, seen, :grain, result.target)
    }
  }

  // A crow chases the nearest hawk in sight, and otherwise heads home.
  claim if bird.species is :crow {
    if any other in seen { other.thing == :bird(:hawk) } {
      result.want is :mob and is_nearest(bird, seen, :bird(:hawk), result.target)
    } else {
      result.want is :watch and result.target == bird.home
    }
  }

  // An eagle that's free seeks the nearest rising air in sight that goes higher, and otherwise
  // heads home.
  claim if bird.species is :eagle and bird.aim.is_done() {
    if any lift in seen { is_useful_lift(bird, lift) } {
      result.want is :glide | :climb and any lift in seen {
        is_nearest_lift(bird, seen, lift) and lift.at.x == result.target.x
      }
    } else {
      result.want is :descend and result.target == bird.home
    }
  }

  // A dive begins or turns only toward where a hawk sees her.
  claim if result.want is :stoop and result != bird.aim {
    bird.species is :hawk and seen.has(Sighting { thing: :wren, at: result.target })
  }

  match bird.species {
    :eagle => eagle(bird, seen)
    :hawk => hawk(bird, seen)
    :crow => crow(bird, seen)
    :pigeon => pigeon(bird, seen)
  }
}

fn nearest(bird: Bird, seen: [Sighting], thing: Thing) -> Spot? {
  seen.filter(sighting => sighting.thing == thing).min_by(found => bird.at.distance(found.at))?.at
}

fn is_within(bird: Bird, seen: [Sighting], thing: Thing, distance: Int) -> Bool {
  seen.any(sighting => sighting.thing == thing and bird.at.distance(sighting.at) <= distance)
}

fn keep_watch(bird: Bird) -> Aim { Aim { want: :watch, target: bird.home } }

// A pigeon goes to and fro between its loft and the nearest grain, and bolts for the loft if a hawk
// comes near.
fn pigeon(bird: Bird, seen: [Sighting]) -> Aim {
  if is_within(bird, seen, :bird(:hawk), fright_distance) {
    return Aim { want: :shelter, target: bird.home, turns: loft_turns }
  }

  if not bird.aim.is_done() { return bird.aim }
  if bird.aim.want is :grain {
    return Aim { want: :roost, target: bird.home, turns: loft_turns }
  }

  grain = nearest(bird, seen, :grain) else return keep_watch(bird)
  Aim { want: :grain, target: grain, turns: meal_turns }
}

fn crow(bird: Bird, seen: [Sighting]) -> Aim {
  intruder = nearest(bird, seen, :bird(:hawk)) else return keep_watch(bird)
  Aim { want: :mob, target: intruder }
}

// A hawk hunts until a crow is at its tail, and then thinks of nothing but getting away.
fn hawk(bird: Bird, seen: [Sighting]) -> Aim {
  if bird.aim.want is :escape and not bird.aim.is_done() { return bird.aim }
  if is_within(bird, seen, :bird(:crow), 1) {
    return Aim { want: :escape, target: refuge(bird, seen), turns: hover_turns }
  }

  if nearest(bird, seen, :wren) is some(wren) {
    return Aim { want: :stoop, target: wren, turns: search_turns }
  }

  if not bird.aim.is_done() { return bird.aim }

  // It always misses a pigeon.
  if is_within(bird, seen, :bird(:pigeon), 1) {
    return Aim { want: :roost, target: bird.home, turns: sulk_turns }
  }

  prey = nearest(bird, seen, :bird(:pigeon)) else return keep_watch(bird)
  Aim { want: :hunt, target: prey }
}

// A hawk escapes as high as it can go, beside the nearest rising air if it sees any. It keeps off
// the edges of the sky, where two birds are enough to bar its way up.
fn refuge(bird: Bird, seen: [Sighting]) -> Spot {
  claim result.y == bird.species.ceiling and 0 < result.x < space.columns - 1
  claim if any lift in seen { lift.thing is :rising_air(_) } {
    any lift in seen {
      lift.thing is :rising_air(_) and (result.x - lift.at.x).abs() == 1 and every other in seen {
        if other.thing is :rising_air(_) { bird.at.distance(lift.at) <= bird.at.distance(other.at) }
      }
    }
  }

  lifts = seen.filter(sighting => sighting.thing is :rising_air(_))
  x = match lifts.min_by(found => bird.at.distance(found.at)) {
    some(lift) => beside(lift.at.x, from: bird.at.x)
    none => bird.at.x.clamp(1, space.columns - 2)
  }

  Spot { x: Column(x), y: bird.species.ceiling }
}

// Returns the column next to `x` that's nearer to `from`, unless that one is an edge of the sky.
fn beside(x: Column, from: Column) -> Int {
  if x <= 1 or (from > x and x < space.columns - 2) { x + 1 } else { x - 1 }
}

// An eagle takes the nearest rising air that goes higher than it is. A tie goes to the first that's
// listed, which is the lower, and then the one on the left. When it sees none, it goes home to
// rest.
fn eagle(bird: Bird, seen: [Sighting]) -> Aim {
  if not bird.aim.is_done() { return bird.aim }
  lifts = seen.filter(sighting => sighting.thing is :rising_air(top) and top > bird.at.y)
  lift = lifts.min_by(found => bird.at.distance(found.at))
    else return Aim { want: :descend, target: bird.home, turns: eyrie_turns }

  if lift.at == bird.at and lift.thing is :rising_air(top) {
    return Aim { want: :climb, target: Spot { x: bird.at.x, y: top } }
  }

  Aim { want: :glide, target: lift.at }
}
