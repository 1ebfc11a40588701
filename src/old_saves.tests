// Saves that the game wrote before a demonstration could be taken over. They have to go on opening,
// so never write them afresh.
import codec

// After `n`, the rookery's flight at par, and `r dd`.
pub const rookery_won = from_hex("""
  546865205772656e20476f6573204869676865723a206120736176650a82611669af01a50389023814108260e06062c1
  a477c00655c1a477c006557820c1a477c00655c02ad7c02ad7c02ad7c02ad7c02ad7c02ad7c02ad7c02ad7c1a477c046
  b1c02ad7c02ad7c1a477c06348c1a477c046b1c1a477c046b1c0ff38c02ad7c02ad7c02ad7c1a477c046b1c02ad7c02a
  d7c02ad7c02ad7c02ad7c1a477c046b1c02ad7c02ad7c02ad7c02ad7c02ad7c1a477c0d5e4617820c1a477c00655c02a
  d7c02ad7c02ad7c02ad7c02ad7c02ad7c02ad7c02ad7c1a477c046b1c02ad7c02ad7c1a477c06348c1a477c046b1c1a4
  77c046b1c0ff38c02ad7c02ad7c02ad7c1a477c046b1c02ad7c02ad7c02ad7c02ad7c02ad7c1a477c046b1c02ad7c02a
  d7c02ad7c02ad7c02ad7c1a477c0d5e460e06060e06060e0603aea7440
  """)

// After `wz r wc`, `n qx r`, `n ea`, `nn t` and `p`.
pub const four_skies = from_hex("""
  546865205772656e20476f6573204869676865723a206120736176650a82611669af03a50389023814108262c1a477c0
  6348c1a477c03316e06162c1a477c06348c1a477c0008060e06162c1a477c0d5e4c1a477c0ac8462c1a477c046b1c1a4
  77c03afee06060e06061c0ff38e060e0b34395
  """)

fn from_hex(lines: Str) -> List<u8> {
  codec.from_hex(lines.replace("\n", "")) else panic("a save isn't in hex")
}
