// What a bird can see.
import ./bird { Bird, Species }
import ./sky { Sky }
import ./space { Column, Height, Spot }

pub type Thing = bird(Species) | wren | grain | rising_air(top: Height)
pub data Sighting { thing: Thing, at: Spot }

// The cell nearest to the point that's `step` steps along a straight line.
fn along(from: Spot, to: Spot, step: Int) -> Spot {
  steps = from.distance(to)
  x = (from.x * (steps - step) + to.x * step + steps / 2) / steps
  y = (from.y * (steps - step) + to.y * step + steps / 2) / steps
  Spot { x: Column(x), y: Height(y) }
}

fn is_cloud_between(sky: Sky, from: Spot, to: Spot) -> Bool {
  for step in 1..=from.distance(to) {
    if sky.tile(along(from, to, step)) is :cloud { return true }
  }

  false
}

// A cloud hides what's in it or behind it, except from a bird in the very next cell.
pub fn can_see(sky: Sky, bird: Bird, spot: Spot) -> Bool {
  distance = bird.at.distance(spot)
  distance <= 1 or (distance <= bird.species.sight and not is_cloud_between(sky, bird.at, spot))
}

// A pigeon in its loft is under cover.
fn is_in_the_open(bird: Bird) -> Bool { bird.species is not :pigeon or bird.at != bird.home }

// `wren` is where she is, if she's showing herself to this bird.
pub fn look(sky: Sky, bird: Bird, flock: [Bird], wren: Spot?) -> List<Sighting> {
  // Nothing is seen from beyond a bird's range, and a hidden wren isn't seen at all.
  claim every seen in result { bird.at.distance(seen.at) <= bird.species.sight }
  claim every seen in result {
    if seen.thing is :wren { wren == seen.at }
  }

  var things = sky.grain.map(at => Sighting { thing: :grain, at })
  if wren is some(at) { things.push(Sighting { thing: :wren, at }) }
  for top in sky.thermals {
    level = Spot { x: top.x, y: min(top.y, bird.at.y) }
    things.push(Sighting { thing: :rising_air(top.y), at: level })
  }

  for other in flock {
    if other.at != bird.at and is_in_the_open(other) {
      things.push(Sighting { thing: :bird(other.species), at: other.at })
    }
  }

  things.filter(each_thing => can_see(sky, bird, each_thing.at))
}

fn sees(line: Str) -> Bool {
  can_see(Sky(line), Bird(:pigeon, Spot { x: 0, y: 0 }), Spot { x: Column(line.size - 1), y: 0 })
}

expect sees("p......g") and not sees("p.......g")
expect not sees("p.~.g") and not sees("p.~") and sees("p~")
