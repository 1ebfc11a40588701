// What a bird can see.
import ./bird { Bird, Species }
import ./sky { Sky }
import ./space { Column, Height, Spot }

pub type Thing = bird(Species) | wren | grain | rising_air(top: Height)
pub data Sighting { thing: Thing, at: Spot }

// The cell nearest to the point that's `step` steps along a straight line.
fn along(from: Spot, to: Spot, step: Int) -> Spot {
  proved require 1 <= step <= from.distance(to)
  spec length = from.distance(to)
  claim 2 * ((result.x - from.x) * length - (to.x - from.x) * step).abs() <= length
  claim 2 * ((result.y - from.y) * length - (to.y - from.y) * step).abs() <= length

  steps = from.distance(to)
  x = (from.x * (steps - step) + to.x * step + steps / 2) / steps
  y = (from.y * (steps - step) + to.y * step + steps / 2) / steps
  Spot { x: Column(x), y: Height(y) }
}

fn is_cloud_between(sky: Sky, from: Spot, to: Spot) -> Bool {
  for step in 1..=from.distance(to) {
    if sky.tile(along(from, to, step)) is :cloud { return true }
  }

  false
}

pub spec fn is_in_sight(sky: Sky, bird: Bird, spot: Spot) -> Bool {
  distance = bird.at.distance(spot)
  distance <= bird.species.sight
    and if distance > 1 {
      every step in 1..=distance { sky.tile(along(bird.at, spot, step)) != :cloud }
    }
}

// A cloud hides what's in it or behind it, except from a bird in the very next cell.
pub fn can_see(sky: Sky, bird: Bird, spot: Spot) -> Bool {
  claim result == is_in_sight(sky, bird, spot)

  distance = bird.at.distance(spot)
  distance <= 1 or (distance <= bird.species.sight and not is_cloud_between(sky, bird.at, spot))
}

// A pigeon in its loft is under cover.
fn is_in_the_open(bird: Bird) -> Bool { bird.species is not :pigeon or bird.at != bird.home }

spec fn visible(sky: Sky, bird: Bird, things: [Sighting]) -> [Sighting] {
  things.filter(seen => is_in_sight(sky, bird, seen.at))
}

// A column of rising air is seen level with the bird, or at its top if the bird is above that.
spec fn as_rising_air(bird: Bird, tops: [Spot]) -> [Sighting] {
  tops.map(top => Sighting {
    thing: :rising_air(top.y),
    at: Spot { x: top.x, y: min(top.y, bird.at.y) },
  })
}

spec fn in_the_open(bird: Bird, flock: [Bird]) -> [Sighting] {
  flock
    .filter(
      other => other.at != bird.at and not (other.species is :pigeon and other.at == other.home)
    )
    .map(other => Sighting { thing: :bird(other.species), at: other.at })
}

// Each of these lists the things of one kind that are in a bird's sight, and leaves out the rest.
pub spec fn grain_in_sight(sky: Sky, bird: Bird) -> [Sighting] {
  visible(sky, bird, sky.grain.map(at => Sighting { thing: :grain, at }))
}

pub spec fn wren_in_sight(sky: Sky, bird: Bird, wren: Spot?) -> [Sighting] {
  if wren is some(at) and is_in_sight(sky, bird, at) { [Sighting { thing: :wren, at }] } else { [] }
}

pub spec fn thermals_in_sight(sky: Sky, bird: Bird) -> [Sighting] {
  visible(sky, bird, as_rising_air(bird, sky.thermals))
}

pub spec fn birds_in_sight(sky: Sky, bird: Bird, flock: [Bird]) -> [Sighting] {
  visible(sky, bird, in_the_open(bird, flock))
}

// `wren` is where she is, if she's showing herself to this bird.
pub fn look(sky: Sky, bird: Bird, flock: [Bird], wren: Spot?) -> List<Sighting> {
  claim result
    == grain_in_sight(sky, bird)
      + wren_in_sight(sky, bird, wren)
      + thermals_in_sight(sky, bird)
      + birds_in_sight(sky, bird, flock)

  // Nothing is seen from beyond a bird's range, and a hidden wren isn't seen at all.
  claim every seen in result { bird.at.distance(seen.at) <= bird.species.sight }
  claim every seen in result {
    if seen.thing is :wren { wren == seen.at }
  }

  var things = sky.grain.map(at => Sighting { thing: :grain, at })
  prove visible(sky, bird, things) == grain_in_sight(sky, bird)
  if wren is some(at) { things.push(Sighting { thing: :wren, at }) }
  prove visible(sky, bird, things) == grain_in_sight(sky, bird) + wren_in_sight(sky, bird, wren)
  spec before_thermals = things
  for done, top in sky.thermals {
    invariant things == before_thermals + as_rising_air(bird, sky.thermals[..done])

    level = Spot { x: top.x, y: min(top.y, bird.at.y) }
    things.push(Sighting { thing: :rising_air(top.y), at: level })
  }

  prove visible(sky, bird, things)
    == visible(sky, bird, before_thermals) + thermals_in_sight(sky, bird)
  spec before_birds = things
  for done, other in flock {
    invariant things == before_birds + in_the_open(bird, flock[..done])

    if other.at != bird.at and is_in_the_open(other) {
      things.push(Sighting { thing: :bird(other.species), at: other.at })
    }
  }

  prove visible(sky, bird, things)
    == visible(sky, bird, before_birds) + birds_in_sight(sky, bird, flock)
  proof filter_same(
    things,
    seen => can_see(sky, bird, seen.at),
    seen => is_in_sight(sky, bird, seen.at),
  )
  things.filter(each_thing => can_see(sky, bird, each_thing.at))
}

fn sees(line: Str) -> Bool {
  can_see(Sky(line), Bird(:pigeon, Spot { x: 0, y: 0 }), Spot { x: Column(line.size - 1), y: 0 })
}

expect sees("p......g") and not sees("p.......g")
expect not sees("p.~.g") and not sees("p.~") and sees("p~")
