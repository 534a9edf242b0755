// The quantities that policies and readings are written in. All of them are exact.
//
// The upper limits are far beyond any real policy. They keep every product and total within an Int.

pub type Mm = Decimal(2)

// A depth of rain that a policy names, or that a gauge validly reports.
pub type Depth = Mm where 0 <= it <= 100_000

// The length of a phase, or of anything inside one.
pub const most_days = 1000
pub type DayCount = Int where 1 <= it <= most_days

// The rain of a DayCount of days.
pub type TotalDepth = Mm where 0 <= it <= 100_000_000

pub type Rupees = Decimal(2)

// Money that is owed. The farmer never pays.
pub type Amount = Rupees where it >= 0

// An amount that a policy names.
pub type PolicyAmount = Rupees where 0 <= it <= 100_000_000

// Such an amount for each hectare.
pub type Rate = PolicyAmount

pub type Hectares = Decimal(4)
pub type Area = Hectares where 0 < it <= 100_000_000

// The proofs that nothing overflows use these bounds, which follow from the limits above. The
// second is for each day's rain that a scale is read at, and has room to spare.
pub const most_hundredths_a_day = 10_000_000
pub const most_paise_a_day = 2_000_000_000_000_000
