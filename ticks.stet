// Simulated time. A tick is whatever the caller says it is.

// This leaves room to add two times, and is late enough for nanoseconds since 1970.
pub const last_tick = (1 << 62) - 1

// A time, or a length of time.
pub type Ticks = Int where 0 <= it <= last_tick
