// Who is at work when.

// A shift includes its first and last moments, so two people meet if one arrives just as the other
// leaves.
pub data Shift { person: Text, starts: Moment, ends: Moment } where starts < ends

// How early or late someone may be for an opening or a closing.
pub const leeway = 30m
