# scanframe
Decodes a safety scanner's frames of 16-bit float ranges into the minimum distance in each sector.
