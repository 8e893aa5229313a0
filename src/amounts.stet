// The quantities that a plan is made of. Their limits are far beyond any campus, and are there so
// that a day's sums can be worked out exactly.

pub const hours_in_day = 24

// An hour of the day, named by the time that it begins.
pub type Hour = Int where 0 <= it < hours_in_day

// The top of an hour, or the midnight that ends the day.
pub type Boundary = Int where 0 <= it <= hours_in_day

pub const max_kw = 999_999
pub type Kw = Int where 0 <= it <= max_kw

pub type Money = Decimal(2)

// Money for each kilowatt-hour. The grid's price is sometimes below zero.
pub type PerKwh = Decimal(4)
pub type Price = PerKwh where -9999.9999 <= it <= 9999.9999
pub type RunningCost = PerKwh where 0 <= it <= 9999.9999
pub type StartCost = Money where 0 <= it <= 999_999_999.99

// A length of time in whole hours.
pub const max_hours = 99_999
pub type Hours = Int where 0 <= it <= max_hours
