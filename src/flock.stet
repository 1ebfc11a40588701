// Moves all the birds by one turn.
import ./bird { Aim, Bird, Species }
import ./needs
import ./sight
import ./sky { Sky, marks }
import ./space { Direction, Spot }

table species_for(mark: u8) -> Species? {
  'e' or 'E' => :eagle
  'h' or 'H' => :hawk
  'c'        => :crow
  'p'        => :pigeon
  else       => none
}

// Every bird starts at its home. They're listed by species, which is the order that they move in.
pub fn from_map(map: Str) -> List<Bird> {
  claim are_apart(result)
  claim every bird in result { bird.aim.want is :watch }

  birds = marks(map).filter_map(((home, mark)) => Bird(try species_for(mark), home))
  birds.sorted_by(bird => Int(bird.species))
}

// The wren, when she's out in the open or taunting, and the bird that she's on.
pub data Exposure { at: Spot, carrier: Size? }

// A bird can't see its own back.
pub fn shown_to(exposure: Exposure?, index: Int) -> Spot? {
  claim (result is none) == (exposure is none or exposure?.carrier == index)
  claim result is none or result == exposure?.at

  if exposure is some(wren) and wren.carrier != index { wren.at } else { none }
}

pub spec fn are_apart(flock: [Bird]) -> Bool {
  every i in 0..flock.size {
    every j in 0..i { flock[i].at != flock[j].at }
  }
}

// Whether one turn could take a bird from `before` to `after`, given its aim on that turn.
pub spec fn is_fair_flight(before: Bird, after: Bird) -> Bool {
  after.species == before.species
    and after.home == before.home
    and before.at.distance(after.at) <= after.aim.want.speed
    and after.at.y <= max(before.at.y, before.species.ceiling)
    and (after.at == before.at
      or gap(after.at, after.aim.target) < gap(before.at, after.aim.target))
}

pub spec fn is_same_course(a: Aim, b: Aim) -> Bool { a.want == b.want and a.target == b.target }

// Returns the flock one turn later. Each bird chooses by where the others were, and then
// steers around where they are.
pub fn fly(sky: Sky, flock: [Bird], exposure: Exposure? = none) -> List<Bird> {
  claim result.size == flock.size
  claim if every bird in flock { bird.at.y <= sky.summit } {
    every bird in result { bird.at.y <= sky.summit }
  }

  claim if are_apart(flock) { are_apart(result) }
  claim every index, bird in flock { is_fair_flight(bird, result[index]) }
  claim every index, bird in flock {
    wren = shown_to(exposure, index)
    sight.look(sky, bird, flock, wren) returns _
      and is_same_course(result[index].aim, needs.choose(bird, sight.look(sky, bird, flock, wren)))
  }

  var moved = copy flock
  for index, bird in flock {
    aim = needs.choose(bird, sight.look(sky, bird, flock, shown_to(exposure, index)))
    moved[index] = pursue(sky, bird, aim, moved)
  }

  moved
}

// Put the same bird in two skies, among two flocks. If the same things are in its sight, it chooses
// the same course, whatever else differs.
pub proof fn unseen_things_change_no_course(
  sky: Sky,
  flock: [Bird],
  exposure: Exposure?,
  index: Size,
  other_sky: Sky,
  other_flock: [Bird],
  other_exposure: Exposure?,
  other_index: Size,
) {
  require index < flock.size, other_index < other_flock.size

  spec bird = flock[index]

  require other_flock[other_index] == bird
  require sight.grain_in_sight(sky, bird) == sight.grain_in_sight(other_sky, bird)
  require sight.thermals_in_sight(sky, bird) == sight.thermals_in_sight(other_sky, bird)
  require sight.birds_in_sight(sky, bird, flock)
    == sight.birds_in_sight(other_sky, bird, other_flock)
  require sight.wren_in_sight(sky, bird, shown_to(exposure, index))
    == sight.wren_in_sight(other_sky, bird, shown_to(other_exposure, other_index))

  claim if fly(sky, flock, exposure) returns here
      and fly(other_sky, other_flock, other_exposure) returns there {
    is_same_course(here[index].aim, there[other_index].aim)
  }
}

fn pursue(sky: Sky, bird: Bird, aim: Aim, flock: [Bird]) -> Bird {
  claim result.at.y <= max(bird.at.y, sky.summit)
  claim result.at == bird.at or every other in flock { other.at != result.at }
  claim is_fair_flight(bird, result) and is_same_course(result.aim, aim)

  var moved = Bird { ..bird, aim }
  for _ in 0..aim.want.speed { moved.at = step_toward(sky, moved, flock) }

  // A bird that can get no nearer has arrived, so two of them can't wait for each other forever.
  if moved.at == bird.at and not aim.is_done() { moved.aim.turns -= 1 }
  moved
}

// Whether a step in that direction is barred, or gets the bird no nearer to its target than `best`
// is.
spec fn is_no_nearer(
  sky: Sky,
  bird: Bird,
  flock: [Bird],
  direction: Direction,
  best: Spot,
) -> Bool {
  next = bird.at.step(direction) else return true
  next.y > min(bird.species.ceiling, sky.summit)
    or gap(best, bird.aim.target) <= gap(next, bird.aim.target)
    or any other in flock { other.at == next }
}

// Returns the free cell beside the bird that's nearest to its target, or its own if none is nearer.
fn step_toward(sky: Sky, bird: Bird, flock: [Bird]) -> Spot {
  claim result.y <= max(bird.at.y, min(bird.species.ceiling, sky.summit))
  claim bird.at.distance(result) <= 1
  claim if result != bird.at {
    gap(result, bird.aim.target) < gap(bird.at, bird.aim.target)
      and every other in flock { other.at != result }
  }

  // A bird doesn't dawdle: no free cell beside it is nearer.
  claim every direction: Direction { is_no_nearer(sky, bird, flock, direction, result) }

  ceiling = min(bird.species.ceiling, sky.summit)
  var best = bird.at
  for done, direction in Direction.all {
    invariant every tried: Direction {
      if Int(tried) < done { is_no_nearer(sky, bird, flock, tried, best) }
    }

    next = bird.at.step(direction) else continue
    is_free = next.y <= ceiling and flock.all(other => other.at != next)
    if is_free and gap(next, bird.aim.target) < gap(best, bird.aim.target) { best = next }
  }

  best
}

// The square of the straight distance.
fn gap(a: Spot, b: Spot) -> Int { (a.x - b.x) * (a.x - b.x) + (a.y - b.y) * (a.y - b.y) }
