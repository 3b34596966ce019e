// Decodes a safety scanner's frames into the minimum distance in each sector.

pub module

import ./range

must not panic

pub type Millimeters = range.Millimeters
