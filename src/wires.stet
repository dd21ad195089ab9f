// The eight wires, and what was recorded on them.

// Times are in milliseconds. This is far beyond any clock's, and leaves room to add them up.
pub const end_of_time = 1_000_000_000_000_000

pub type Time = Int where 0 <= it < end_of_time

// A number that can be sent. Each bit is one wire.
pub type Code = u8 where it != 0

pub data Change { time: Time, state: u8 }
