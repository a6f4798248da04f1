// What's left in the shared pipette, and when it has to be washed.
import ./schedule { Job }
import ./setup { Setup }
import ./tube { Carryover, Tube }

// All of this is since the last wash.
pub type Pipette {
  pub readonly tests: Set<Text> = Set(),  // Every test that it has dosed.
  has_dosed_repeat: Bool = false,
  pub readonly has_dosed_routine: Bool = false,
  pub readonly last_tube: Text? = none,
  pub readonly last_may_hide_strength: Bool = false,  // This stays when the last tube is ejected.
  pub readonly brought: Carryover = :no_doubt,        // What it brought to the last tube.
  pub readonly carries: Carryover = :no_doubt,        // What it would take from there to another.
}

pub fn Pipette.new() -> Pipette { Pipette {} }

fn Pipette.carryover_to(self, tube: Str) -> Carryover {
  if @last_tube == tube { @brought } else { @carries }
}

pub fn Pipette.needs_wash(self, job: Job, tube: Tube, setup: Setup) -> Bool {
  claim every pair in setup.incompatible {
    if (pair.0 == job.test and @tests.has(pair.1)) or (pair.1 == job.test and @tests.has(pair.0)) {
      result
    }
  }

  claim if @last_may_hide_strength and @last_tube != job.tube { result }
  claim if tube.is_urgent and @has_dosed_routine { result }

  // A repeat has a wash on each side, so that it can't be tainted, and can't taint another sample.
  if tube.next_draw(job.test).is_repeat or @has_dosed_repeat { return true }

  // An urgent result mustn't wait for a routine tube's readings, or be doubted because of them.
  if tube.is_urgent and @has_dosed_routine { return true }

  // A tube may be strong in a test that was skipped or started diluted, and still read in range.
  if @last_may_hide_strength and @last_tube != job.tube { return true }

  // No draw is booked that's sure to be doubted.
  if @carryover_to(job.tube) is :strong(_) { return true }

  @tests.any(earlier => setup.are_incompatible(earlier, job.test))
}

pub fn Pipette.wash(edit self) { self = Pipette {} }

// Notes the job's draw from its tube, and returns what the draw picks up.
pub fn Pipette.dip(edit self, job: Job, tube: Tube) -> Carryover {
  claim @tests.has(job.test) and @tests.has_all(old @tests)

  @tests.add(job.test)
  if tube.next_draw(job.test).is_repeat { @has_dosed_repeat = true }
  if not tube.is_urgent { @has_dosed_routine = true }
  @brought = @carryover_to(job.tube)
  @last_tube = job.tube
  @last_may_hide_strength = tube.may_hide_strength
  @carries = tube.carryover()
  @brought
}

// Notes how a tube turned out.
pub fn Pipette.resolve(edit self, tube: Str, carryover: Carryover) {
  if @brought == :pending(tube) { @brought = carryover }
  if @carries == :pending(tube) { @carries = carryover }
}

// The next tube with an ejected tube's id is another sample.
pub fn Pipette.forget(edit self, tube: Str) {
  if @last_tube == tube { @last_tube = none }
}
