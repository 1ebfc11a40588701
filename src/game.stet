// One attempt at one sky, and the rules of a turn. Nothing here is random.
import ./bird { Bird }
import ./flock
import ./sky { Sky, marks, thin_air }
import ./space { Direction, Spot }

pub type Wingbeats = Int where 0 <= it <= 5
pub type Place = perched | airborne
pub data Wren { at: Spot, place: Place, wingbeats: Wingbeats }

// In the open air, resting is falling.
pub type Action = flap(Direction) | rest

pub type Refusal = no_wingbeats | edge_of_sky

pub type Game {
  pub readonly sky: Frozen<Sky>,
  pub readonly max_wingbeats: Wingbeats,
  pub readonly wren: Wren,
  pub readonly birds: List<Bird>,
}

pub fn Game.new(map: Str, max_wingbeats: Wingbeats) -> Game {
  sky = Sky(map)
  (at, _) = marks(map).first_where(((_, mark)) => mark == 'w') else panic("a map has no wren")
  wren = Wren { at, place: footing(sky, at), wingbeats: max_wingbeats }
  Game { sky: Frozen.of(sky), max_wingbeats, wren, birds: flock.from_map(map) }
}

fn footing(sky: Sky, at: Spot) -> Place {
  if sky.is_perch(at) { :perched } else { :airborne }
}

pub fn Wren.can_recover(self) -> Bool { @place is not :airborne and @at.y < thin_air }

pub fn Game.refusal(self, action: Action) -> Refusal? {
  match action {
    :flap(_) if @wren.wingbeats == 0 => :no_wingbeats
    :flap(direction) if @wren.at.step(direction) is none => :edge_of_sky
    else => none
  }
}

// Plays one turn. An action that's refused takes no time.
pub fn Game.play(edit self, action: Action) {
  if @refusal(action) is not none { return }
  match action {
    :flap(direction) => {
      @wren.wingbeats -= 1
      @move_wren(direction)
    }
    :rest => {
      if @wren.can_recover() and @wren.wingbeats < @max_wingbeats { @wren.wingbeats += 1 }
      if @wren.place is :airborne { @move_wren(:down) }
    }
  }

  flock.fly(@sky, edit @birds)
}

fn Game.move_wren(edit self, direction: Direction) {
  @wren.at = @wren.at.step(direction) else panic("the wren left the sky")
  @wren.place = footing(@sky, @wren.at)
}
