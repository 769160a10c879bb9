// A record's lines are numbered in two ways, each in the order taken and with the title as 0. The
// two agree only until the first charge, so the compiler refuses one in place of the other.

// A stop is the title, a deed, a charge or a release. The cursor and the picture go by stops.
pub type StopNumber = Size

// An event is the title or a deed. Shares, breaks and traces go by events.
pub type EventNumber = distinct Int where 0 <= it <= 1 << 56  // This is the range of a Size.

// Where an event's deed is among the chain's steps. The title comes before them, at -1.
pub spec fn EventNumber.position(self) -> Int { Int(self) - 1 }
