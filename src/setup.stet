// The analyzer's setup file: how long its parts take, and which tests it offers. The upper limits
// are far beyond any instrument's, and are there so that the arithmetic can't overflow.
import json { Json }

pub type Seconds = Int where 1 <= it <= 1_000_000
pub type Microliters = Int where 0 <= it <= 1_000_000
pub type Volume = Decimal(3) where 0 <= it <= 1_000_000  // This is in microliters too.
pub type Amount = Decimal(3)  // This is per volume, in whatever unit a test uses.
pub type Concentration = Amount where 0 <= it <= 1_000_000_000
pub type Fraction = Decimal(6) where 0 <= it <= 1
pub type Positions = Int where it >= 1

// At a dilution of 5, one fifth of the test's usual draw is sample, and the rest is pure water.
pub type Dilution = Int where 1 <= it <= 1_000_000

// How to carry out one kind of test.
pub data Assay {
  sample_ul: Microliters,
  reaction_seconds: Seconds,
  max_reading: Concentration,
  dilutions: List<Dilution> = [],
}
  where sample_ul >= 1, "sample_ul must be at least 1",
    dilutions.all(dilution => dilution > 1 and sample_ul % dilution == 0),
    "each dilution must be above 1, and divide sample_ul into whole microliters"

// Whether the test can be run at this dilution, where 1 is undiluted.
pub fn Assay.allows(self, dilution: Dilution) -> Bool { dilution == 1 or @dilutions.has(dilution) }

pub data Setup {
  rack_positions: Positions,
  urgent_positions: Int = 0,  // Routine tubes can't take this many of them.
  dead_volume_ul: Volume,     // The pipette can't reach this much at the bottom of a tube.
  dose_seconds: Seconds,
  wash_seconds: Seconds,
  read_seconds: Seconds,
  carryover: Fraction = 0,  // Only the simulator reads this.
  tests: Map<Text, Assay>,
  incompatible: List<(Text, Text)> = [],
}
  where incompatible.all(pair => tests.has(pair.0) and tests.has(pair.1)),
    "incompatible names a test that isn't in tests",
    0 <= urgent_positions < rack_positions,
    "urgent_positions must be from 0 to one below rack_positions"

pub Setup is Json

pub fn Setup.parse(source: [u8]) -> Setup { json.decode_strict<Setup>(source) }

pub fn Setup.are_incompatible(self, one: Str, other: Str) -> Bool {
  @incompatible.any(((a, b)) => (a == one and b == other) or (a == other and b == one))
}

// Returns how much may be drawn from a tube that holds `volume`.
pub fn Setup.usable_ul(self, volume: Volume) -> Microliters {
  // It leaves the dead volume in the tube, and wastes less than one microliter.
  claim result == 0 or result * 1000 + @dead_volume_ul.units <= volume.units
  claim (result + 1) * 1000 + @dead_volume_ul.units > volume.units

  if volume <= @dead_volume_ul { 0 } else { (volume.units - @dead_volume_ul.units) / 1000 }
}
