// One attempt at one sky, and the rules of a turn. Nothing here is random.
import ./bird { Bird }
import ./flock
import ./needs
import ./sky { Sky, spots_marked, thin_air }
import ./space { Direction, Spot }
import ./suspicion { Suspicion }

// What a taunt adds to a carrier's suspicion, where any other turn adds one.
pub const taunt_suspicion = 3

pub type Wingbeats = Int where 0 <= it <= 5
pub type Place = perched | airborne | aboard(Size)  // by the index of the bird
pub data Wren { at: Spot, place: Place, wingbeats: Wingbeats }

// In the open air, resting is falling. A taunt shows her to other birds for one turn.
pub type Action = flap(Direction) | rest | taunt

pub type Ending = crowned | caught
pub type Refusal = game_over | no_wingbeats | edge_of_sky | already_in_view

pub type Game {
  pub readonly sky: Frozen<Sky>,
  pub readonly max_wingbeats: Wingbeats,
  pub readonly wren: Wren,
  pub readonly birds: List<Bird>,
  // One for each bird. They're kept apart, so that suspicion can't change a bird's course.
  pub readonly suspicions: List<Suspicion>,
  pub readonly ending: Ending? = none,
}
  claim @wren.wingbeats <= @max_wingbeats
  claim @suspicions.size == @birds.size
  claim every index, bird in @birds { @suspicions[index].limit == bird.species.patience }
  claim every bird in @birds { bird.at.y <= @sky.summit }
  claim flock.are_apart(@birds)
  claim every bird in @birds { needs.is_natural(bird.aim.want, bird.species) }

  claim @wren.at.y <= @sky.summit or @ending == :crowned

  // Off a bird, she's perched exactly where there's a perch.
  claim if @wren.place is not :aboard(_) { (@wren.place is :perched) == @sky.is_perch(@wren.at) }

  // She's only ever on a bird whose count isn't full.
  claim if @wren.place is :aboard(index) {
    index < @birds.size and @birds[index].at == @wren.at and not @suspicions[index].is_wary
  }

pub fn Game.new(map: Str, max_wingbeats: Wingbeats) -> Game {
  sky = Sky(map)
  at = spots_marked(map, 'w').first() else panic("a map has no wren")
  wren = Wren { at, place: footing(sky, at), wingbeats: max_wingbeats }
  birds = flock.from_map(map)
  if at.y > sky.summit or birds.any(bird => bird.at.y > sky.summit) {
    panic("a map has a bird above its thermals")
  }

  suspicions = birds.map(bird => Suspicion(bird.species.patience))
  Game { sky: Frozen.of(sky), max_wingbeats, wren, birds, suspicions }
}

fn footing(sky: Sky, at: Spot) -> Place {
  if sky.is_perch(at) { :perched } else { :airborne }
}

pub fn Wren.carrier(self) -> Size? {
  if @place is :aboard(index) { index } else { none }
}

pub fn Wren.can_recover(self) -> Bool { @place is not :airborne and @at.y < thin_air }

// On a perch or a bird she's hidden, unless she taunts.
fn Wren.exposure(self, action: Action) -> flock.Exposure? {
  if @place is not :airborne and action is not :taunt { return none }
  flock.Exposure { at: @at, carrier: @carrier() }
}

pub fn Game.refusal(self, action: Action) -> Refusal? {
  match action {
    _ if @ending is not none => :game_over
    :flap(_) if @wren.wingbeats == 0 => :no_wingbeats
    :flap(direction) if @wren.at.step(direction) is none => :edge_of_sky
    :taunt if @wren.place is :airborne => :already_in_view
    else => none
  }
}

// Where an action takes her, before any bird moves.
spec fn own_move(wren: Wren, action: Action) -> Spot? {
  match action {
    :flap(direction) => wren.at.step(direction)
    :rest if wren.place is :airborne => wren.at.step(:down)
    :rest | :taunt => wren.at
  }
}

// Whether that bird is in the cell, and would carry her.
spec fn offers_ride(game: Game, index: Int, at: Spot) -> Bool {
  0 <= index < game.birds.size and game.birds[index].at == at and not game.suspicions[index].is_wary
}

// What one turn does to a bird's count. It grows by `amount` if the bird carried her on that turn.
spec fn is_counted(was: Suspicion, now: Suspicion, has_carried: Bool, amount: Int) -> Bool {
  now.limit == was.limit
    and if has_carried {
      now.count == min(was.count + amount, was.limit) and now.is_wary == (now.count == now.limit)
    } else {
      now.count == max(was.count - 1, 0) and now.is_wary == (was.is_wary and now.count > 0)
    }
}

// Whether that bird carried her on the turn from `before` to `after`, even if it then shook her
// off.
spec fn has_carried(before: Game, after: Game, index: Int) -> Bool {
  after.birds[index].at == after.wren.at and not before.suspicions[index].is_wary
}

// Plays one turn: the wren acts, the birds fly, and suspicion changes. An action that's refused
// takes no time.
pub fn Game.play(edit self, action: Action) {
  spec before = old @wren
  spec is_on = old @ending is none
  spec was_hidden = before.place is not :airborne
  spec has_flown = is_on
    and action is :flap(direction)
    and before.wingbeats > 0
    and before.at.step(direction) is not none
  spec has_rested = is_on and action is :rest and was_hidden
  spec takes_turn = has_flown or (is_on and (action is :rest or (action is :taunt and was_hidden)))
  spec reached = own_move(before, action) else before.at
  spec has_ride = any index in 0..(old @birds).size { offers_ride(old self, index, reached) }

  claim never panics
  claim identical(@sky, old @sky) and @max_wingbeats == old @max_wingbeats
  claim @birds.size == (old @birds).size
  claim if not takes_turn { identical(self, old self) }

  // A flap costs one wingbeat, a rest below the thin air returns one, and nothing else counts.
  claim @wren.wingbeats
    == if has_flown {
      before.wingbeats - 1
    } else if has_rested and before.at.y < thin_air {
      min(before.wingbeats + 1, @max_wingbeats)
    } else {
      before.wingbeats
    }

  // She ends the turn where her own move took her, unless a bird that was there carries her on.
  claim if takes_turn and not has_ride { @wren.at == reached }
  claim if takes_turn {
    every index, bird in @birds {
      if offers_ride(old self, index, reached) { @wren.at == bird.at }
    }
  }

  // Every bird's count is exact, on the turn that she boards it too. She's left aboard the bird
  // that carried her unless its count is full, and aboard no other.
  claim if takes_turn and @ending is none {
    every index, now in @suspicions {
      is_counted(
        (old @suspicions)[index],
        now,
        has_carried(old self, self, index),
        if action is :taunt { 3 } else { 1 },
      )
        and (@wren.place == :aboard(index))
          == (has_carried(old self, self, index) and now.count < now.limit)
    }
  }

  claim if @ending is not none { identical(@suspicions, old @suspicions) }

  // However she got to a perch or a bird, she's hidden there unless she taunts. The birds then fly
  // as if there were no wren.
  spec have_birds_flown = takes_turn and reached.y <= (old @sky).summit
  spec is_exposed = action is :taunt or not (has_ride or (old @sky).is_perch(reached))
  claim if have_birds_flown and not is_exposed { @birds == flock.fly(old @sky, old @birds, none) }
  claim if not have_birds_flown { @birds == old @birds }

  // Otherwise she shows herself where she is, to every bird but the one that she's on.
  claim if have_birds_flown and is_exposed {
    carrier = range_list(0, @birds.size).find_where(index => offers_ride(old self, index, reached))
    @birds == flock.fly(old @sky, old @birds, flock.Exposure { at: reached, carrier })
  }

  // She's caught exactly when a hawk's dive reaches her while she's exposed, and on no bird.
  claim if takes_turn {
    (@ending == :caught)
      == (is_exposed and not has_ride and any bird in @birds {
        bird.at == reached and bird.species is :hawk and bird.aim.want is :stoop
      })
  }

  // She's crowned exactly when she passes the summit.
  claim if is_on { (@ending == :crowned) == (@wren.at.y > @sky.summit) }

  // Those are the rules. The last two claims add none, and are here to catch a mistake in them.
  // Without paying or riding, she can't hover, and she never drops through a perch.
  claim if takes_turn and @wren.wingbeats >= before.wingbeats and not has_ride {
    @wren.at.y == before.at.y - if @sky.is_perch(before.at) { 0 } else { 1 }
  }

  // She's only ever crowned above every bird, and on a wingbeat of her own.
  claim if is_on and @ending == :crowned {
    has_flown and every bird in @birds { bird.at.y < @wren.at.y }
  }

  if @refusal(action) is not none { return }
  @act(action)
  if @ending is not none { return }

  @meet_bird()
  exposure = @wren.exposure(action)
  @fly_birds(exposure)
  if exposure is not none and @is_struck() {
    @ending = :caught
    return
  }

  @meet_bird()
  @update_suspicion(if action is :taunt { taunt_suspicion } else { 1 })
}

fn Game.act(edit self, action: Action) {
  match action {
    :flap(direction) => {
      @wren.wingbeats -= 1
      @move_wren(direction)
    }
    :rest => {
      if @wren.can_recover() and @wren.wingbeats < @max_wingbeats { @wren.wingbeats += 1 }
      if @wren.place is :airborne { @move_wren(:down) }
    }
    :taunt => {}
  }
}

fn Game.move_wren(edit self, direction: Direction) {
  @wren.at = @wren.at.step(direction) else panic("the wren left the sky")
  @wren.place = footing(@sky, @wren.at)
  if @wren.at.y > @sky.summit { @ending = :crowned }
}

// She slips aboard a bird that's in her cell, whichever of them came to the other.
fn Game.meet_bird(edit self) {
  if @wren.place is :aboard(_) { return }
  index = @birds.find_where(bird => bird.at == @wren.at) else return
  if not @suspicions[index].is_wary { @wren.place = :aboard(index) }
}

fn Game.is_struck(self) -> Bool {
  @wren.carrier() is none and @birds.any(bird => bird.at == @wren.at and bird.aim.want is :stoop)
}

fn Game.fly_birds(edit self, exposure: flock.Exposure?) {
  @birds = flock.fly(@sky, @birds, exposure)
  if @wren.place is :aboard(index) { @wren.at = @birds[index].at }
}

// A carrier that notices her shakes her off.
fn Game.update_suspicion(edit self, amount: Size) {
  claim identical(self, Game {
    ..old self,
    suspicions: @suspicions,
    wren: Wren { ..old @wren, place: @wren.place },
  })

  claim every index, now in @suspicions {
    is_counted((old @suspicions)[index], now, (old @wren).place == :aboard(index), amount)
  }

  claim @wren.place
    == if (old @wren).place is :aboard(index) and @suspicions[index].is_wary {
      footing(@sky, @wren.at)
    } else {
      (old @wren).place
    }

  carrier = @wren.carrier()
  for index in 0..@suspicions.size {
    if carrier == index { @suspicions[index].grow(amount) } else { @suspicions[index].fade() }
  }

  if carrier is some(index) and @suspicions[index].is_wary { @wren.place = footing(@sky, @wren.at) }
}
