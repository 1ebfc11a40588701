// Flights that several tests fly, as the keys that play them.

// One for each sky, which wins it in exactly its par.
pub const at_par: [Str; 5] = [
  "dsdsssssssewssewssssseessssssssssq",
  "dssssssssessweetsssesssssesssssq",
  "asssssssqsqqqqssssssssssssassssssssq",
  "asasassssqqssdtsasqecssstsssssssssssessswssssssssq",
  "dsssssssssssssasqasssastdssswssssqsssssssssssxssssw",
]

// This takes as many turns as the barnyard's flight above, but 5 flaps to its 9.
pub const thrifty_barnyard = "dsssssssssssssssdsssssswwssssssssw"

// This takes 51 turns and 12 flaps.
pub const slow_rookery = "dddsssssssssssdseddsstasssesssssssssdssssssessssssw"

// From the crow's tree she taunts the hawk, and goes on taunting until it catches her on turn 28.
pub const caught_in_cloudbank = "aaassssssssssasqwssaassaattt"
