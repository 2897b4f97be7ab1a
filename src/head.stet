// The head, which is the only part that the player steers. It plants at a tap, stays down for the
// length of that contact, and then swings forward until the next tap.

// `ticks` is how long the head stays down, and so how many segments long its patch is.
pub table Contact | ticks: Size {
  short           | 2
  medium          | 4
  long            | 7
}

// The beat is the end of the swing, counted in ticks since the head lifted.
pub const beat_start = 5
pub const beat_end = 7

// The head can't be held up for longer than this.
pub const max_swing = 14

pub type Swing = Int where 1 <= it <= max_swing

pub type Head = planted(ticks_left: Size) | swinging(Swing) | resting

pub type Timing = early | on_beat | late

// Each tap on the beat adds to the flow, which lengthens the stride.
pub const max_flow = 4

pub type Flow = Int where 0 <= it <= max_flow

pub fn Head.is_down(self) -> Bool { self is not :swinging(_) }

// Returns the head one tick later.
pub fn Head.next(self, tap: Contact?) -> Head {
  if tap is some(contact) { return :planted(contact.ticks - 1) }
  match self {
    :planted(0) => :swinging(1)
    :planted(ticks_left) => :planted(ticks_left - 1)
    :swinging(ticks) if ticks < max_swing => :swinging(ticks + 1)
    :swinging(_) | :resting => :resting
  }
}

// Returns how a tap would be timed now.
pub fn Head.timing(self) -> Timing {
  match self {
    :planted(_) => :early
    :swinging(ticks) if ticks < beat_start => :early
    :swinging(ticks) if ticks <= beat_end => :on_beat
    :swinging(_) | :resting => :late
  }
}

// A swing speeds up and then slows to a stop, so both an early tap and a late one waste time.
table swing_speed(swing: Swing) -> Int {
  1    => 8
  2    => 15
  3    => 21
  4    => 24
  5    => 21
  6    => 13
  7    => 4
  else => 0
}

// Returns how far the head moves in a tick that leaves it in this state.
pub fn Head.speed(self, flow: Flow) -> Int {
  if self is :swinging(swing) { swing_speed(swing) * (8 + flow) / 10 } else { 0 }
}

pub fn flow_after(flow: Flow, timing: Timing) -> Flow {
  if timing is :on_beat { min(flow + 1, max_flow) } else { max(flow - 2, 0) }
}

// The head after a tap, and then `ticks` more ticks with none.
spec fn after_tap(head: Head, contact: Contact, ticks: Int) -> Head {
  if ticks <= 0 { head.next(contact) } else { after_tap(head, contact, ticks - 1).next(none) }
}

// Whatever the head was doing, a tap starts the same stride. The numbers are those that the player
// is told, and are written out so that they don't follow a slip in the constants above.
pub proof fn a_tap_starts_a_stride(head: Head, contact: Contact, ticks: Size) {
  spec length = match contact {
    :short => 2
    :medium => 4
    :long => 7
  }

  spec swing = ticks + 1 - length
  claim match after_tap(head, contact, ticks) {
    :planted(ticks_left) => ticks_left == -swing
    :swinging(so_far) => so_far == swing and swing <= 14
    :resting => swing > 14
  }

  claim after_tap(head, contact, ticks).timing()
    == if swing < 5 { :early } else if swing <= 7 { :on_beat } else { :late }

  if ticks > 0 { a_tap_starts_a_stride(head, contact, ticks - 1) }
}
