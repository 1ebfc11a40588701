// The skies, in the order that they're played. The marks on a map are:
//
//     w  the wren       p c h e  the home of a pigeon, crow, hawk or eagle, which is a perch
//     g  grain          H E      the home of a hawk or eagle that stays on the wing
//     ~  cloud          T        the top of a column of rising air
//     =  a ledge        Y        a branch            & | # ^  leaves, trunk, wall and rock
import ./game { Game, Wingbeats }

// A win in `par` turns or fewer earns a star. `route` is one way to win, which may take longer.
pub data Level { name: Str, tip: Str, wingbeats: Wingbeats, par: Size, route: Str, map: Str }

pub fn Level.start(self) -> Game { Game(@map, @wingbeats) }

const barnyard = Level {
  name: "The Barnyard",
  tip: "Wait at the grain for the pigeon. From its loft, catch the passing eagle.",
  wingbeats: 3,
  par: 34,
  route: "dsssssssssssssss dssssss wwssssssss w",
  map: """
    .........T.........
    ...................
    ...~~..............
    ..~~~~~.......~~...
    .............~~~~..
    ...................
    ...................
    ...................
    ..............e....
    ..............^^...
    ........p==..^^^^..
    ........###..^^^^^.
    .&&&....###..^^^^^.
    &&&&&...###..^^^^^^
    .&Y&....###.^^^^^^^
    ..|.....###.^^^^^^^
    ..|.....###.^^^^^^^
    ..|wg...###^^^^^^^^
    """,
}

const rookery = Level {
  name: "The Rookery",
  tip: "Taunt the hawk from the crow's tree. Ride the chase up to the high ledge.",
  wingbeats: 4,
  par: 32,
  route: "dddsssssssssss dseddss tasss esssssssss dssssss essssss w",
  map: """
    .............T.....
    ...................
    ...................
    ...~~~.............
    ..~~~~~~...........
    ...................
    ...................
    ..................e
    ............=.=..^^
    ............^^^..^^
    ............^^^.^^^
    ...........h^^^.^^^
    ...........^^^^^^^^
    ...........^^^^^^^^
    ..........^^^^^^^^^
    ..........^^^^^^^^^
    ....&&&...^^^^^^^^^
    ...&cYY&..^^^^^^^^^
    .p=&&&&&.^^^^^^^^^^
    .##..|...^^^^^^^^^^
    .##..|...^^^^^^^^^^
    .##..|...^^^^^^^^^^
    .##..|..^^^^^^^^^^^
    .##..|..^^^^^^^^^^^
    .##w.|g.^^^^^^^^^^^
    """,
}

const cloudbank = Level {
  name: "The Cloudbank",
  tip: "Clouds block sight. With no high ledge, time the chase to meet the eagle.",
  wingbeats: 4,
  par: 36,
  route: "aaassssssssss asqwssaassaassss tsssss css wssssssss wasssssss w",
  map: """
    ......T............
    ...................
    ...................
    ...........~~~.....
    .........~~~~~~~...
    ...................
    ...................
    ...................
    e...............~~.
    ^^............~~~~~
    ^^.................
    ^^.....H...........
    ^^^................
    ^^^........~~~.....
    ^^^.......~~~~~~...
    ^^^................
    ^^^..........&&&...
    ^^^^......==&YcY&..
    ^^^^......##&&&&&..
    ^^^^......##..|.=p.
    ^^^^......##..|.##.
    ^^^^......##..|.##.
    ^^^^......##..|.##.
    ^^^^......##..|.##.
    ^^^^......##g.|w##.
    """,
}

const gorge = Level {
  name: "Hawk Gorge",
  tip: "Only one of the hawks will flee toward the eagle. Mind the other.",
  wingbeats: 3,
  par: 50,
  route: "aaasssaassssssss swwsssss wwsdss tsssdsss wsssss esssss w",
  map: """
    ..............T....
    ...................
    ...................
    ......~~...........
    ....~~~~~~.........
    ..T................
    ...................
    ...................
    ..................e
    .................^^
    .................^^
    h................^^
    ^...............h^^
    ^...............^^^
    ^^..............^^^
    ^^..............^^^
    ^^....&&&&&.....^^^
    ^^...&YYcYY&....^^^
    ^^^..&&&&&&&...^^^^
    ^^^....=g=.....^^^^
    ^^^.....|......^^^^
    ^^^.....|......^^^^
    ^^^..p..|......^^^^
    ^^^^.#..|.....^^^^^
    ^^^^.#..|.w...^^^^^
    """,
}

const crowning = Level {
  name: "The Crowning",
  tip: "The first eagle's patience won't last to the top. Change eagles on the way.",
  wingbeats: 4,
  par: 51,
  route: "dsssssssssssss asqasssas tdsss wssss qsssssssssss xssss w",
  map: """
    .............T.....
    ...................
    ...................
    ..~~~..............
    ~~~~~~~..........~~
    ................~~~
    ......T........E...
    ...................
    ...................
    ...................
    ...e...............
    ..^^...............
    .^^^...............
    .^^^.H.............
    ^^^^...............
    ^^^^.........~~~...
    ^^^^........~~~~~~.
    ^^^^...............
    ^^^^^.....&&&......
    ^^^^^....&YYc&.....
    ^^^^^....&&&&&=p...
    ^^^^^^.....|..##...
    ^^^^^^.....|..##...
    ^^^^^^.....|..##...
    ^^^^^^^....|..##...
    ^^^^^^^....|..##...
    ^^^^^^^....|..##wg.
    """,
}

pub const all = [barnyard, rookery, cloudbank, gorge, crowning]
