// How fast the game runs. A race counts only ticks, so its pace changes nothing but their length.

// From slowest to fastest.
pub table Pace | title: Str | tick_time: Duration {
  slow         | "Slow"     | 140ms
  steady       | "Steady"   | 100ms
  full         | "Full"     | 70ms
}

pub fn Pace.slower(self) -> Pace {
  if self is :full { :steady } else { :slow }
}

pub fn Pace.faster(self) -> Pace {
  if self is :slow { :steady } else { :full }
}

// Returns the real time that these ticks take.
pub fn Pace.time(self, ticks: Size) -> Duration { @tick_time * ticks }

expect Pace.all.map(pace => pace.time(327)) == [45_780ms, 32_700ms, 22_890ms]
