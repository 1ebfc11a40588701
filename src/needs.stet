// How each species chooses its course. A bird is given only itself and what it sees, so it can't
// act on anything else.
import ./bird { Aim, Bird }
import ./sight { Sighting, Thing }
import ./space { Spot }

const meal_turns = 2
const loft_turns = 2
const eyrie_turns = 3

pub fn choose(bird: Bird, seen: [Sighting]) -> Aim {
  match bird.species {
    :eagle => eagle(bird, seen)
    :pigeon => pigeon(bird, seen)
  }
}

fn nearest(bird: Bird, seen: [Sighting], thing: Thing) -> Spot? {
  seen.filter(sighting => sighting.thing == thing).min_by(found => bird.at.distance(found.at))?.at
}

fn keep_watch(bird: Bird) -> Aim { Aim { want: :watch, target: bird.home } }

// A pigeon goes to and fro between its loft and the nearest grain.
fn pigeon(bird: Bird, seen: [Sighting]) -> Aim {
  if not bird.aim.is_done() { return bird.aim }
  if bird.aim.want is :grain {
    return Aim { want: :roost, target: bird.home, turns: loft_turns }
  }

  grain = nearest(bird, seen, :grain) else return keep_watch(bird)
  Aim { want: :grain, target: grain, turns: meal_turns }
}

// An eagle takes the nearest rising air that goes higher than it is. When it sees none, it goes
// home to rest.
fn eagle(bird: Bird, seen: [Sighting]) -> Aim {
  if not bird.aim.is_done() { return bird.aim }
  lifts = seen.filter(sighting => sighting.thing is :rising_air(top) and top > bird.at.y)
  lift = lifts.min_by(found => bird.at.distance(found.at))
    else return Aim { want: :descend, target: bird.home, turns: eyrie_turns }

  if lift.at == bird.at and lift.thing is :rising_air(top) {
    return Aim { want: :climb, target: Spot { x: bird.at.x, y: top } }
  }

  Aim { want: :glide, target: lift.at }
}
