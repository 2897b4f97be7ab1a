// The marks that a snake leaves in the sand.
import ./course { column_at }
import ./snake { Segment }

// `lane` is the number of the segment that can reach this spot.
pub data Spot { lane: Int, column: Int }

// From best to worst.
pub type Quality = clean | off_beat | skid

pub fn worse(a: Quality, b: Quality) -> Quality {
  if Int(a) > Int(b) { a } else { b }
}

// The sand gives no more after this many ticks.
pub const max_depth = 7

pub type Depth = Int where 1 <= it <= max_depth

pub data Mark { depth: Depth, quality: Quality }

pub type Trail { pub readonly marks: Map<Spot, Mark> = Map() }

pub fn Trail.new() -> Trail { Trail {} }

pub spec fn touches(segments: [Segment], spot: Spot) -> Bool {
  0 <= spot.lane < segments.size
    and segments[spot.lane].is_planted
    and column_at(segments[spot.lane].position) == spot.column
}

// Whether `now` is what one tick's touch makes of `earlier`. It's deeper, and shows the worst that
// has happened there.
pub spec fn shows_touch(now: Mark?, earlier: Mark?, is_off_beat: Bool, is_sliding: Bool) -> Bool {
  mark = now else return false
  before = earlier?.quality else :clean
  mark.depth == min((earlier?.depth else 0) + 1, max_depth)
    and (mark.quality is :skid) == (is_sliding or before is :skid)
    and (mark.quality is :clean) == (not is_sliding and not is_off_beat and before is :clean)
}

// Marks the ground for one tick.
pub fn Trail.press(edit self, segments: [Segment], is_sliding: Bool) {
  // There's a mark wherever a segment touches the ground, and nothing changes anywhere else.
  claim every spot: Spot {
    if touches(segments, spot) {
      is_off_beat = segments[spot.lane].is_off_beat
      shows_touch(@marks.get(spot), (old @marks).get(spot), is_off_beat, is_sliding)
    } else {
      @marks.get(spot) == (old @marks).get(spot)
    }
  }

  for lane, segment in segments {
    if not segment.is_planted { continue }
    spot = Spot { lane, column: column_at(segment.position) }
    quality: Quality = if is_sliding {
      :skid
    } else if segment.is_off_beat {
      :off_beat
    } else {
      :clean
    }

    @marks[spot] = deepened(@marks.get(spot), quality)
  }
}

fn deepened(mark: Mark?, quality: Quality) -> Mark {
  earlier = mark else return Mark { depth: 1, quality }
  Mark { depth: min(earlier.depth + 1, max_depth), quality: worse(earlier.quality, quality) }
}
