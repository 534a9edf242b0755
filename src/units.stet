// The quantities that policies and readings are written in. All of them are exact.
//
// The upper limits are far beyond any real policy. They keep every product and total within an Int.

pub type Mm = Decimal(2)

// A depth of rain that a policy names, or that a gauge validly reports.
pub type Depth = Mm where 0 <= it <= 100_000

// The length of a phase, or of anything inside one.
pub type DayCount = Int where 1 <= it <= 1000

// The rain of a DayCount of days.
pub type TotalDepth = Mm where 0 <= it <= 100_000_000

pub type Rupees = Decimal(2)

// Money that is owed. The farmer never pays.
pub type Amount = Rupees where it >= 0

// An amount for each hectare that a policy names.
pub type Rate = Rupees where 0 <= it <= 100_000_000

pub type Hectares = Decimal(4)
pub type Area = Hectares where 0 < it <= 100_000_000
