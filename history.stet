// What has to outlive a restart for dark time to be shared across weeks, as bytes for the daemon to
// store. A checksum follows them, since a controller's memory card gets its share of power cuts.

import bytes { Bytes }
import crc
import ./darkness { CycleTime, DarkLog }
import ./demand { Profile }

pub data LineHistory { id: u32, darkness: DarkLog, profile: Profile }

pub data History { time: CycleTime, lines: List<LineHistory> }
History is Bytes

pub fn History.encode(self) -> List<u8> {
  var saved = bytes.encode(self)
  saved.put_le32(crc.crc32(0, saved))
  saved
}

// Returns none unless `saved` is the whole of what `encode` wrote.
pub fn decode(saved: [u8]) -> History? {
  checksum = try saved.le32(saved.size - 4)
  body = saved[..saved.size - 4]
  if crc.crc32(0, body) != checksum { return none }

  history = try bytes.try_decode<History>(body)
  if history.lines.all(line => line.darkness.is_possible_at(history.time)) { history } else { none }
}
