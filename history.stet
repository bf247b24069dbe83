// What has to outlive a restart for dark time to be shared across weeks, as bytes for the daemon to
// store. A checksum follows them, since a controller's memory card gets its share of power cuts.

import bytes { Bytes }
import crc
import ./darkness { CycleTime, DarkLog }
import ./demand { Profile }
import ./ledger { Ledger }
import ./site { Line }

pub data LineHistory { id: u32, darkness: DarkLog, profile: Profile }

pub data History { time: CycleTime, lines: List<LineHistory> }
History is Bytes

pub fn History.is_possible(self) -> Bool { @lines.all(line => line.darkness.is_possible_at(@time)) }

// Whether a line's ledger has taken its dark time and pattern from the saved line with its id, or
// has started them afresh if there's none, and is otherwise as it was.
pub spec fn History.accounts_for(self, line: Line, before: Ledger, after: Ledger) -> Bool {
  fresh = Ledger.new(line)
  is_recalled = any saved in @lines {
    saved.id == line.id
      and after.dark_days == saved.darkness.dark_days(@time)
      and after.pattern
        == if line.kind == :flexible { fresh.pattern } else { saved.profile.pattern() }
  }

  is_new = not @lines.any(saved => saved.id == line.id)
    and after.dark_days.days == fresh.dark_days.days
    and after.pattern == fresh.pattern
  (is_recalled or is_new)
    and after == Ledger { ..before, dark_days: after.dark_days, pattern: after.pattern }
}

pub fn History.encode(self) -> List<u8> {
  claim if @is_possible() { decode(result) == self }

  var saved = bytes.encode(self)
  saved.put_le32(crc.crc32(0, saved))
  saved
}

// Returns none unless `saved` is the whole of what `encode` wrote.
pub fn decode(saved: [u8]) -> History? {
  checksum = try saved.le32(saved.size - 4)
  body = saved[..saved.size - 4]
  if crc.crc32(0, body) != checksum { return none }

  history = try bytes.try_decode<History>(body)
  if history.is_possible() { history } else { none }
}
