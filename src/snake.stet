// The snake's body, and how it moves.
//
// The snake lies across its direction of travel, and each segment keeps to a lane of its own. In
// each tick, a segment does what the one before it did in the last tick, `slant` further on. So a
// patch stays where it was put while it passes down the body, along a slanted line.
import ./course { steps_per_column }
import ./head { Contact, Flow, Head, flow_after }

pub const segment_count = 24

// How far a planted segment is ahead of a planted one before it.
pub const slant = 7

// The whole snake starts in the shade.
const start = -20 * steps_per_column

pub data Segment {
  position: Int,
  is_planted: Bool = true,
  // Whether its patch began with a tap that missed the beat.
  is_off_beat: Bool = false,
}

pub type Snake {
  // The head comes first.
  pub readonly segments: List<Segment>,
  pub readonly head: Head = :resting,
  pub readonly flow: Flow = 0,
}
  claim @segments.size == segment_count
  // Some of the snake is always on the ground.
  claim @segments[if @head is :swinging(ticks) { ticks } else { 0 }].is_planted
  claim @segments[0].is_planted == @head.is_down()
  // Each patch lies along its slanted track.
  claim every i in 1..segment_count {
    if @segments[i - 1].is_planted and @segments[i].is_planted {
      @segments[i].position == @segments[i - 1].position + slant
    }
  }

pub fn Snake.new() -> Snake {
  Snake { segments: List.filled_by(segment_count, i => Segment { position: start + i * slant }) }
}

// Moves the snake on by one tick.
pub fn Snake.step(edit self, tap: Contact?) {
  // A tap plants the head, and each patch passes one segment down the body.
  claim if tap is not none { @segments[0].is_planted }
  claim every i in 1..segment_count { @segments[i].is_planted == (old @segments)[i - 1].is_planted }

  // What's planted stays put.
  claim every i in 0..segment_count {
    if @segments[i].is_planted and (old @segments)[i].is_planted {
      @segments[i].position == (old @segments)[i].position
    }
  }

  head = @head.next(tap)
  is_off_beat = if tap is not none {
    @head.timing() is not :on_beat and @head is not :resting
  } else {
    @segments[0].is_off_beat or head is :resting and @head is not :resting
  }

  flow = if head is :resting {
    0
  } else if tap is not none {
    flow_after(@flow, @head.timing())
  } else {
    @flow
  }

  front = Segment {
    position: @segments[0].position + head.speed(flow),
    is_planted: head.is_down(),
    is_off_beat,
  }

  self = Snake { segments: passed_down(@segments, front), head, flow }
}

// Returns the body after `front` has taken the head's place.
fn passed_down(segments: [Segment], front: Segment) -> List<Segment> {
  List.filled_by(segments.size, i => {
    if i == 0 { return front }
    Segment { ..segments[i - 1], position: segments[i - 1].position + slant }
  })
}
