import ./bird { Want }

// What a bird is said to be doing on its way to a target at height 5, and once it's there.
fn words(want: Want) -> (Text, Text) {
  aim = Aim { want, target: Spot { x: 0, y: 5 } }
  (
    activity(Bird(:hawk, Spot { x: 0, y: 0 }), aim, aim.target),
    activity(Bird(:hawk, aim.target), aim, aim.target),
  )
}

expect words(:stoop) == ("dives at you!", "looks for you")
expect words(:escape) == ("flees a crow", "hovers")
expect words(:shelter) == ("flees a hawk", "hides from a hawk")
expect words(:grain) == ("heads for grain", "eats")
expect words(:watch) == ("heads home", "keeps watch")
expect words(:roost) == ("heads home", "rests") and words(:descend) == words(:roost)
expect words(:hunt).0 == "hunts a pigeon" and words(:mob).0 == "chases a hawk"
expect words(:glide).0 == "seeks rising air" and words(:climb).0 == "climbs to 5"
