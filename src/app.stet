// What the player is doing. This module knows nothing about the screen.
import ./game { Action, Game, Refusal }

const barnyard = """
  ..........T........
  ...................
  ...................
  ...................
  ...................
  ...................
  ...................
  ...................
  ..............e....
  .............^^^...
  .............^^^^..
  ......==p....^^^^..
  ......###...^^^^^..
  .&&&..###...^^^^^^.
  &&Y&&.###...^^^^^^.
  .&|&..###==^^^^^^^.
  ..|...#####^^^^^^^^
  ..|...#####^^^^^^^^
  w.|.g.#####^^^^^^^^
  """

pub type App {
  pub readonly game: Game,
  // Why the last key did nothing.
  pub readonly refusal: Refusal? = none,
  // Counts the frames of the animation, which doesn't affect the game.
  pub readonly beat: Size = 0,
}

pub fn App.new() -> App { App { game: Game(barnyard, 3) } }

pub fn App.play(edit self, action: Action) {
  @refusal = @game.refusal(action)
  @game.play(action)
}

pub fn App.tick(edit self) { @beat += 1 }
