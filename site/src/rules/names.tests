// The chairs, by the names of those who sit in them.
import ./floor { Chair }

pub const martha: Chair = 0
pub const jonas: Chair = 1
pub const agnes: Chair = 2
pub const betty: Chair = 3
pub const tom: Chair = 4
pub const hannah: Chair = 5
pub const nan: Chair = 6
pub const polly: Chair = 7

// She takes her mother's chair in 1886.
pub const edith: Chair = martha
