// How the pumps are set. The layout and the search both build on this, and neither on the other.

// Each amine has one pump. A blend is a vector of a fixed size, and the search for the cheapest one
// is exponential in it.
pub const max_amines = 8

// The limit is far beyond any real pump, and keeps costs and doses exact in an Int.
pub type Steps = Int where 0 <= it <= 100_000

// Each pump's steps, in the layout's order. The places past the last pump stay at zero.
pub type Setting = [Steps; max_amines]
