// What a save holds, and its bytes: a heading, the progress, and a checksum of both.
import bytes { Bytes }
import crc
import ./logbook { Logbook }

pub const heading = "The Wren Goes Higher: a save\n"
const checksum_size = 4

// Flights are saved as their moves, and old saves have to open, so no map or rule of flight may
// change.
pub data Progress { level_index: Size, logbooks: List<Logbook> }

Progress is Bytes { is_saved = true }

pub fn encode(progress: Progress) -> List<u8> {
  claim decode(result) == progress

  var saved = concat([heading, bytes.encode(progress)])
  saved.put_be32(crc.crc32(0, saved))
  saved
}

// Returns none if the bytes are damaged.
pub fn decode(saved: [u8]) -> Progress? {
  end = saved.size - checksum_size
  checksum = try saved.be32(end)
  if checksum != crc.crc32(0, saved[..end]) { return none }
  bytes.try_decode<Progress>(try saved[..end].strip_prefix(heading))
}
