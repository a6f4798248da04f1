// What's left in the shared pipette, and when it has to be washed.
import ./schedule { Job }
import ./setup { Setup }
import ./tube { Draw }

pub type Pipette {
  pub readonly tests: Set<Text> = Set(),  // Every test that it has dosed since its last wash.
  has_dosed_repeat: Bool = false,
}

pub fn Pipette.new() -> Pipette { Pipette {} }

// A repeat has a wash on each side, so that it can't be tainted, and can't taint another sample.
pub fn Pipette.needs_wash(self, job: Job, draw: Draw, setup: Setup) -> Bool {
  claim every pair in setup.incompatible {
    if (pair.0 == job.test and @tests.has(pair.1)) or (pair.1 == job.test and @tests.has(pair.0)) {
      result
    }
  }

  draw.is_repeat
    or @has_dosed_repeat
    or @tests.any(earlier => setup.are_incompatible(earlier, job.test))
}

pub fn Pipette.wash(edit self) { self = Pipette {} }

pub fn Pipette.dip(edit self, job: Job, draw: Draw) {
  claim @tests.has(job.test) and @tests.has_all(old @tests)

  @tests.add(job.test)
  @has_dosed_repeat = draw.is_repeat
}
