// What counts as an event in a run, and the units that it's measured in.

pub const end_of_time = 1_000_000_000_000_000_000  // about 31 years

// Nanoseconds since the run began, on the clock that the boards share.
pub type Time = Int where 0 <= it <= end_of_time

// These limits are this server's choices. A window, a margin, a lead or a tail can last up to a
// second.
pub type Window = Int where 1 <= it <= 1_000_000_000
pub type Margin = Int where 0 <= it <= 1_000_000_000
pub type SpanLength = Int where 1 <= it <= 3_000_000_000  // a lead, a window and a tail

// A coincidence takes at least two channels.
pub type Threshold = Int where it >= 2

pub data Trigger {
  window: Window,        // how long a coincidence may take, from its first pulse
  threshold: Threshold,  // how many different channels have to fire in that time
  before: Margin,        // how long before a shield pulse its veto begins
  after: Margin,         // how long after a shield pulse its veto lasts
  lead: Margin = 0,      // how long before its window an event's span begins
  tail: Margin = 0,      // how long after its window an event's span lasts
}

// How long an event's span lasts after the event's time.
pub fn Trigger.reach(self) -> Int { @window + @tail }

// How long an event's span lasts in all.
pub fn Trigger.span_length(self) -> SpanLength { @lead + @window + @tail }
