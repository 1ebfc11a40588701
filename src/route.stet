// A flight written down as the letters that play it.
import ./game { Action }

pub table action_for(letter: Char) -> Action? {
  'q'  => :flap(:up_left)
  'w'  => :flap(:up)
  'e'  => :flap(:up_right)
  'a'  => :flap(:left)
  'd'  => :flap(:right)
  'z'  => :flap(:down_left)
  'x'  => :flap(:down)
  'c'  => :flap(:down_right)
  's'  => :rest
  't'  => :taunt
  else => none
}

// Spaces in a route are only for reading it.
pub fn actions(route: Str) -> List<Action> {
  letters = route.char_list().filter(letter => letter != ' ')
  letters.map(letter => action_for(letter) else panic("a route has an unknown letter"))
}

expect actions("w st") == [:flap(:up), :rest, :taunt]
