// Lengths come in three units:
// - A figure that's typed or printed is in whole thousandths of a foot, so that it's kept exactly.
// - An Offset is in whole millionths of a foot, so that a sum of many is still right as printed.
// - Geometry is in feet, as floats.
pub const thousandths_per_foot = 1000.0
pub const millionths_per_thousandth = 1000
pub const millionths_per_foot = 1e6

pub fn to_feet(thousandths: Int) -> F64 { F64(thousandths) / thousandths_per_foot }
