// How each species chooses its course. A bird is given only itself and what it sees, so it can't
// act on anything else.
import ./bird { Aim, Bird }
import ./sight { Sighting, Thing }
import ./space { Spot }

const meal_turns = 2
const loft_turns = 2

pub fn choose(bird: Bird, seen: [Sighting]) -> Aim {
  match bird.species {
    :pigeon => pigeon(bird, seen)
  }
}

fn nearest(bird: Bird, seen: [Sighting], thing: Thing) -> Spot? {
  seen.filter(sighting => sighting.thing == thing).min_by(found => bird.at.distance(found.at))?.at
}

fn keep_watch(bird: Bird) -> Aim { Aim { want: :watch, target: bird.home } }

// A pigeon goes to and fro between its loft and the nearest grain.
fn pigeon(bird: Bird, seen: [Sighting]) -> Aim {
  if not bird.aim.is_done() { return bird.aim }
  if bird.aim.want is :grain {
    return Aim { want: :roost, target: bird.home, turns: loft_turns }
  }

  grain = nearest(bird, seen, :grain) else return keep_watch(bird)
  Aim { want: :grain, target: grain, turns: meal_turns }
}
