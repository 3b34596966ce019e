// Decodes a safety scanner's frames into the minimum distance in each sector.

pub module

import ./layout
import ./range

must not panic

pub type Millimeters = range.Millimeters
pub type Rejection = layout.Rejection
