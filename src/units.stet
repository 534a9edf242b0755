// The quantities that policies and readings are written in. All of them are exact.
//
// The upper limits are far beyond any real policy. They keep every product and total within an Int.

pub type Mm = Decimal(2)

// A depth of rain that a policy names, or that a gauge validly reports.
pub type Depth = Mm where 0 <= it <= 100_000
