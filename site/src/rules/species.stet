// The kinds of flower. Each has its own curve, and makes nectar at its own rate.

// The tubes are described for a bird that faces right, so a positive `pitch` or `bend` is downward.
// `give` is how easily the air moves the blossom.
pub table Species | label: Str | pitch: F64 | bend: F64 | length: F64 | radius: F64 | tolerance: F64
    | give: F64 {
  trumpet   | "Trumpet vine" | 0.2  | 0.0   | 64.0 | 12.0 | 0.33 | 0.8
  sage      | "Blue sage"    | -0.1 | 0.8   | 66.0 | 11.5 | 0.30 | 1.0
  fuchsia   | "Fuchsia"      | -0.4 | -0.85 | 72.0 | 11.0 | 0.28 | 1.35
  columbine | "Columbine"    | 0.15 | -1.2  | 80.0 | 10.5 | 0.26 | 1.15
  heliconia | "Heliconia"    | -0.4 | 1.4   | 82.0 | 10.5 | 0.24 | 0.9
}

pub data Supply { capacity: Int, refill_ms: Int, opens_on_day: Int }

pub table supply_of(species: Species) -> Supply {
  :trumpet   => Supply { capacity: 16, refill_ms: 2000, opens_on_day: 1 }
  :sage      => Supply { capacity: 12, refill_ms: 1000, opens_on_day: 1 }
  :fuchsia   => Supply { capacity: 22, refill_ms: 1500, opens_on_day: 2 }
  :columbine => Supply { capacity: 28, refill_ms: 2500, opens_on_day: 3 }
  :heliconia => Supply { capacity: 38, refill_ms: 3000, opens_on_day: 4 }
}
