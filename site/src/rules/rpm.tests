// The tests work this out for themselves, without asking drive.stet.
import math { tau }

// In radians a second.
pub fn spin_of(rpm: F64) -> F64 { rpm * tau / 60.0 }
