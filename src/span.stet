// The part of the day that one round has.

// The first round has no start, and the current one has no end.
pub data Span { start: Moment? = none, end: Moment? = none }

// The very instant of a start belongs to the round before.
pub fn Span.follows(self, time: Moment) -> Bool { @start is some(start) and time <= start }

pub fn Span.has(self, time: Moment) -> Bool {
  not @follows(time) and not (@end is some(end) and time > end)
}

pub fn Span.is_over(self) -> Bool { @end is not none }

// Returns the time that the round's clocks have reached, since they stop for good at its end.
pub fn Span.reached(self, now: Moment) -> Moment { min(now, @end else now) }

// Whether a wall whose clock says `now` has a start or an end of this round from a later time.
pub fn Span.is_dated_after(self, now: Moment) -> Bool {
  (@end else @start) is some(latest) and latest > now
}
