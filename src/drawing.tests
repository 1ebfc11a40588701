// These tests read the sky and the birds back from the screen, and compare them with the game.
import colors { ColorSupport }
import ./app { App }
import ./bird { Bird, Species }
import ./headless {
  NoStalls, Sitting, along_route, app_after, frame_of, press, screen_after, screen_of, type_keys,
}
import ./key_timing { KeyTiming }
import ./levels
import ./plumage
import ./scenery { gold, muted }
import ./screen { Screen, on_terminal, text }
import ./sight { can_see, look }
import ./space { Column, Height, Spot }

with KeyTiming = NoStalls {}

// Works out what the marks should be by pressing Space, with no use of the forecast.
fn arrivals(app: App) -> Map<Spot, (Int, Species)> {
  var found = Map<Spot, (Int, Species)>(), later = copy app
  for turns in 1..=9 {
    press(edit later, :char(' '))
    for index, bird in later.game.birds {
      is_followed = app.watched == index or app.game.wren.place == :aboard(index)
      if (turns <= 3 or is_followed) and not found.has(bird.at) {
        found[bird.at] = (turns, bird.species)
      }
    }
  }

  found
}

// The cell that shows a bird: its own, or the nearest in its column if that's out of view.
fn shown_at(screen: Screen, at: Spot) -> Spot {
  Spot { x: at.x, y: at.y.clamp(screen.heights[screen.heights.size - 1], screen.heights[0]) }
}

// The cells whose scenery and marks are behind something that flies.
fn covered_cells(app: App, screen: Screen) -> List<Spot> {
  app.game.birds.map(bird => shown_at(screen, bird.at)) + [app.game.wren.at]
}

fn scenery_in_view(app: App, screen: Screen) -> List<Spot> {
  covered = covered_cells(app, screen)
  screen.heights
    .flat_map(y => List.filled_by(space.columns, x => Spot { x: Column(x), y }))
    .filter(spot => not covered.has(spot))
}

fn shows_rising_air(screen: Screen, spot: Spot) -> Bool {
  screen.cell(spot) is some(cell) and cell[1].char is '↑' | '┊' | '┬'
}

fn check_marks(app: App, screen: Screen) {
  covered = covered_cells(app, screen)
  var expected = arrivals(app)
  expected.retain((spot, _) => screen.heights.has(spot.y) and not covered.has(spot))
  digits = screen.digits()
  expect Set.of(digits.keys()) == Set.of(expected.keys())
  for spot, (turns, species) in expected {
    digit = digits.get(spot) else panic("a mark is missing")
    expect "{digit.char}" == "{turns}" and digit.style.color == plumage.color(species)
  }
}

fn check_birds(app: App, screen: Screen) {
  wren = screen.cell(app.game.wren.at) else panic("the wren is out of view")
  expect (wren[1].style.background == gold) == (app.game.ending != :caught)
  if app.game.ending is none {
    expect text(wren) == match app.game.wren.place {
      :perched => "(w)"
      :airborne => "^w^"
      :aboard(index) => "«{plumage.letter(app.game.birds[index].species)}»"
    }
  }

  for bird in app.game.birds {
    if screen.cell(bird.at) is some(cell) {
      expect "{cell[1].char}" == plumage.letter(bird.species) or bird.at == app.game.wren.at
      expect cell[0].char is not '▴' | '▾'
    }
  }
}

fn check_counts(app: App, screen: Screen) {
  game = app.game
  expect screen.header.count("◆") == game.wren.wingbeats
  expect screen.header.count("◇") == game.max_wingbeats - game.wren.wingbeats
  for index, suspicion in game.suspicions {
    title = text(screen.roster(index, 0))
    expect title.contains("{plumage.title(game.birds[index].species)} ↑{game.birds[index].at.y} ")
    expect title.contains("wary") == suspicion.is_wary
    expect title.contains("▸") == (app.watched == index)

    [pips, numbers] =
      text(screen.roster(index, 2)).words().map(word => Text(word)) else panic("a count is missing")
    expect pips.count("●") == suspicion.count and pips.char_count() == suspicion.limit
    expect numbers == "{suspicion.count}/{suspicion.limit}"
  }
}

// What a bird is said to be doing is what it does when Space is pressed.
fn check_activities(app: App, screen: Screen) {
  var later = copy app
  press(edit later, :char(' '))
  for index, bird in app.game.birds {
    wren = if app.game.wren.place == :aboard(index) { none } else { later.game.wren.at }
    expect text(screen.roster(index, 1)).trim()
      == plumage.activity(bird, later.game.birds[index].aim, wren)
  }
}

fn check_screen(app: App, rows: Size) {
  screen = screen_of(app, rows)
  expect screen.heights.size == min(rows - 4, space.rows)
  for row, height in screen.heights { expect height == screen.heights[0] - row }
  check_marks(app, screen)
  check_birds(app, screen)
  check_counts(app, screen)
  check_activities(app, screen)
}

fn check_legible(app: App, screen: Screen) {
  game = app.game
  for spot in covered_cells(app, screen) {
    expect screen.cell(spot) is some(cell) and cell.all(letter => letter.is_legible())
  }

  for _, digit in screen.digits() { expect digit.is_legible() }
  for spot in scenery_in_view(app, screen) {
    cell = screen.cell(spot) else panic("a cell is out of view")
    if game.sky.tile(spot).is_perch { expect cell[0].is_legible() }
    if game.sky.tile(spot) is :cloud { expect cell[0].is_legible() or cell[2].is_legible() }
    if shows_rising_air(screen, spot) { expect cell[1].is_legible() }

    is_lit = app.watched is some(index) and can_see(game.sky, game.birds[index], spot)
    if is_lit and game.sky.tile(spot) is :air and spot.y > 0 { expect cell[1].is_legible() }
  }
}

test "on every turn of every route, the marks, the birds and the counts are true" {
  turns = along_route(each(0..levels.all.size))

  // The view scrolls in the shorter window, and the whole sky fits in the taller.
  rows = each(24, 32)
  for app in turns {
    // Tab goes through every bird, and then none.
    var watching = copy app
    for _ in 0..=app.game.birds.size {
      press(edit watching, :tab)
      check_screen(watching, rows)
    }
  }
}

// Random keys seldom leave the ground, so they begin partway along a route.
test "off the routes too, and in a window of any height, the screen is true" (
  level: u8,
  head_start: u8,
  choices: List<u8>,
  extra_rows: u8,
) {
  turns = along_route(level % levels.all.size)
  var app = copy turns[head_start % turns.size]
  alphabet = "qweadzxcsssssssttu\t"
  for choice in choices.first_items(30) {
    type_keys(edit app, "{Char(alphabet[choice % alphabet.size])}")
    if app.game.ending != :crowned { check_screen(app, 24 + extra_rows % 10) }
  }
}

test "a bird arrives at each of its marks in that many turns" {
  (turns, x, y) = each((1, 7, 6), (2, 6, 5), (3, 5, 4))
  var sitting = Sitting()
  expect Screen(sitting.send("")).glyphs(x, y) == " {turns} "
  expect Screen(sitting.send(" ".repeat(turns))).glyphs(x, y).contains("p")
}

test "tab shows more of one bird's flight and what it sees, and then of none" {
  var sitting = Sitting()
  plain = Screen(sitting.send(""))
  watching = Screen(sitting.send("\t\t"))
  expect plain.glyphs(4, 1) == "   " and watching.glyphs(4, 1) == " 6 "
  expect watching.glyphs(1, 9) == " · " and watching.glyphs(0, 9) == "   "
  expect screen_after("\t\t\t") == screen_after("")
}

test "high in the sky, her carrier's nine marks go up the thermal and then toward its eyrie" {
  screen =
    screen_of(app_after("n" + "dddsssssssssss dseddss tasss esssssssss dssssss e".replace(" ", "")))
  expect screen.heights[0] == 25
  path = [(13, 19), (13, 20), (13, 21), (13, 22), (13, 23), (13, 24), (15, 22), (17, 20), (18, 18)]
  for turn, (x, y) in path {
    expect screen.digits().get(Spot { x: Column(x), y: Height(y) })?.char.to_digit(10) == turn + 1
  }
}

test "the pips fill as she rides, are full as she's shaken off, and then drain" {
  // She boards the barnyard's pigeon on turn 7.
  (turns, expected, color) = each(
    (6, "············ 0/12", muted),
    (7, "●··········· 1/12", gold),
    (17, "●●●●●●●●●●●· 11/12", gold),
    (18, "●●●●●●●●●●●● 12/12", scenery.alarm),
    (19, "●●●●●●●●●●●· 11/12", scenery.alarm),
    (30, "············ 0/12", muted),
  )

  line = screen_of(app_after("d" + " ".repeat(turns - 1))).roster(1, 2)
  expect text(line).trim() == expected and line[1].style.color == color
}

test "a hawk that has her hidden on its back isn't said to dive at her" {
  app = app_after("nn" + "sssssssqwssqqqsszaw")
  expect app.game.wren.place == :aboard(1) and app.game.birds[1].aim.want == :stoop
  expect text(screen_of(app).roster(1, 1)).trim() == "looks for you"
}

test "a hawk is said to dive at her just when it's making for her, whatever she does next" {
  for on_route in along_route(each(1..levels.all.size)) {
    for key in "qweadzxcst".chars {
      var app = copy on_route
      press(edit app, :char(key))
      if app.game.ending is not none { continue }

      screen = screen_of(app)
      var later = copy app
      press(edit later, :char(' '))
      for index, bird in later.game.birds {
        is_coming = bird.aim.want is :stoop
          and bird.aim.target == later.game.wren.at
          and app.game.birds[index].at != bird.aim.target
          and app.game.wren.place != :aboard(index)
        expect text(screen.roster(index, 1)).contains("dives at you") == is_coming
      }
    }
  }
}

test "the cells that light up are those that the watched bird can see" {
  for app in along_route(each(0..levels.all.size)) {
    plain = screen_of(app)
    var watching = copy app
    for bird in app.game.birds {
      press(edit watching, :tab)
      lit = screen_of(watching)
      for spot in scenery_in_view(app, plain) {
        is_lit = lit.background(spot) != plain.background(spot)
        expect is_lit == can_see(app.game.sky, bird, spot)
      }
    }
  }
}

test "perches, the thin air and the crown's height are drawn where the rules have them" {
  (level, crown_height) = each((0, 18), (1, 25), (2, 25), (3, 25), (4, 27))
  app = app_after("n".repeat(level))
  screen = screen_of(app, 32)
  expect app.game.sky.summit + 1 == crown_height and screen.header.contains("♛ at {crown_height}")
  for row, height in screen.heights { expect (screen.rows[row][2].char == '┊') == (height >= 10) }

  for spot in scenery_in_view(app, screen) {
    // A mark takes only the middle of a cell.
    cell = screen.cell(spot) else panic("a cell is out of view")
    looks_like_perch = (cell[0].char, cell[2].char) is ('▂', '▂') | ('∴', '∴') | ('▛', '▜')
    expect (looks_like_perch or spot.y == 0) == app.game.sky.is_perch(spot)
    expect (cell[1].char is '♛' | '╌') == (spot.y == crown_height)
  }
}

test "rising air and grain are drawn in just the cells where a bird finds them" {
  app = app_after("n".repeat(each(0..levels.all.size)))
  screen = screen_of(app, 32)
  digits = screen.digits()
  for spot in scenery_in_view(app, screen) {
    here = look(app.game.sky, Bird(:crow, spot), [], none).filter(seen => seen.at == spot)
    cell = screen.cell(spot) else panic("a cell is out of view")
    expect (cell[0].char == '∴') == here.any(seen => seen.thing is :grain)

    // A mark takes the middle of a cell.
    if digits.has(spot) { continue }
    expect shows_rising_air(screen, spot) == here.any(seen => seen.thing is :rising_air(_))
  }
}

test "the rising air that the rookery's hawk flees toward is among the cells that it sees" {
  keys = "n" + "sssssssswessweesssdsdedw"
  aim = app_after(keys + " ").game.birds[1].aim
  expect aim.want == :escape and aim.target.x == 12

  app = app_after(keys)
  hawk = app.game.birds[1]
  screen = screen_of(app, 32)
  expect scenery_in_view(app, screen)
    .any(spot => shows_rising_air(screen, spot) and can_see(app.game.sky, hawk, spot))
}

test "with 16 colors, a cloud and a bird's sight don't look like the empty sky" {
  screen = Screen(on_terminal(frame_of(app_after("nn\t\t"), (80, 32)), :ansi16))

  // In the cloudbank, the first is in a cloud, and the second is in the hawk's sight.
  spot = each(Spot { x: 12, y: 10 }, Spot { x: 9, y: 13 })
  cell = screen.cell(spot) else panic("a cell is out of view")
  expect cell.any(letter => letter.is_legible())
    or screen.background(spot) != screen.background(Spot { x: 18, y: spot.y })
}

test "birds, marks, perches, clouds, rising air and sight can be made out on any terminal" {
  palette = each(ColorSupport.no_color, :ansi16, :ansi256, :true_color)
  for turn, app in along_route(each(0..levels.all.size)) {
    var watching = copy app
    type_keys(edit watching, "\t".repeat(turn % (app.game.birds.size + 1)))
    check_legible(watching, Screen(on_terminal(frame_of(watching, (80, 32)), palette)))
  }
}
