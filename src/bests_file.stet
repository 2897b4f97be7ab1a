// The file that keeps the bests from one game to the next. A best is saved as its taps, and is
// raced again when it's read, so its time, tallies, trail and ghost can't disagree.
import bytes { Bytes }
import crc
import io
import ./bests { Bests, Category }
import ./head { Contact }
import ./race { Race }

// A best has an entry for each of its ticks, so the shorter list is the faster.
data Saved { taps: Map<Category, List<Contact?>> }

Saved is Bytes { is_saved = true }

// Without the checksum, a damaged tap could pass for a best that was never raced.
data Sealed { contents: List<u8>, checksum: u32 }

Sealed is Bytes { is_saved = true }

pub data Damaged {}

// How long a save waits for another game's. The screen stands still meanwhile.
const time_to_wait = 3s

// A missing file has no bests.
pub fn load(file: Path) -> Bests {
  claim never uses files except [files.read]

  contents = io.read(file) catch io.Error { reason: :missing | :not_folder, .. } {
    return Bests.new()
  }

  saved = decode(contents) else fail Damaged {}
  saved.raced_again() else fail Damaged {}
}

// Adds `ours` to the file. It's replaced whole or not at all, and games take turns at it.
pub fn save(file: Path, ours: Bests) {
  claim never uses files except [io.update]

  // A signal to stop mustn't cut this short, since the snake has already arrived.
  as_cleanup(() => io.update(file, wait: time_to_wait, contents => updated(contents, ours)))
}

// Returns what the file should hold in place of `contents`, which is none if it's missing.
fn updated(contents: [u8]?, ours: Bests) -> List<u8> {
  // No saved best is lost or made slower, and what can't be read is never replaced.
  claim if succeeds
      and contents is some(existing)
      and decode(existing) returns was
      and decode(result) returns now {
    was is some(before) and now is some(after) and every category, taps in before.taps {
      after.taps.get(category) is some(kept) and (kept == taps or kept.size < taps.size)
    }
  }

  // Each of ours is saved, unless the file has one that's as fast.
  claim if succeeds and decode(result) returns now {
    now is some(after) and every category, best in ours.races {
      after.taps.get(category) is some(kept) and kept.size <= best.ticks
    }
  }

  var saved = Saved { taps: Map() }
  if contents is some(existing) { saved = decode(existing) else fail Damaged {} }
  if saved.raced_again() is none { fail Damaged {} }
  saved.add(ours)
  encode(saved)
}

fn Saved.add(edit self, ours: Bests) {
  // For each course and pace it keeps the faster, or in a tie the one that it has.
  claim every category: Category {
    had = (old @taps).get(category)
    if ours.races.get(category) is some(best)
        and not (had is some(taps) and taps.size <= best.ticks) {
      @taps.get(category) == best.taps
    } else {
      @taps.get(category) == had
    }
  }

  for category, best in ours.races {
    is_faster = not (@taps.get(category) is some(taps) and taps.size <= best.ticks)
    if is_faster { @taps[category] = best.taps }
  }
}

fn encode(saved: Saved) -> List<u8> {
  claim decode(result) == saved

  contents = bytes.encode(saved)
  bytes.encode(Sealed { checksum: crc.crc32(0, contents), contents })
}

fn decode(file: [u8]) -> Saved? {
  sealed = try bytes.try_decode<Sealed>(file)
  if crc.crc32(0, sealed.contents) != sealed.checksum { return none }
  bytes.try_decode<Saved>(sealed.contents)
}

// Returns none unless each list of taps is a whole crossing, from setting off to arriving.
fn Saved.raced_again(self) -> Bests? {
  claim if result is some(all) {
    every category: Category { all.races.get(category)?.taps == @taps.get(category) }
  }

  var found = Bests.new()
  for category, taps in @taps {
    var best = Race.new(category.crossing.course())
    for tap in taps { best.tick(tap) }
    if best.outcome() != :arrived or best.taps != taps { return none }
    found.put(category, best)
  }

  found
}
