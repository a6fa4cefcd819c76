// The quantities that the log and the command line share.

pub type Celsius = F64 where -273.15 < it <= F64.max_value(), "has to be above absolute zero"
pub type Hours = F64 where 0.0 < it <= F64.max_value(), "has to be above zero"
