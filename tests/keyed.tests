// Values that are equal if their keys are. A test gives each cell its own origin, so `==` on two
// tables also sees which of the equal values each has stored.

import bytes { Bytes }
import json { Json }

pub data Value { key: Int, origin: Int }

pub Value is Json
pub Value is Bytes

pub const blank = Value { key: 0, origin: -1 }
