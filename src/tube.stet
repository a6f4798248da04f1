// A tube on the rack: how much of it is left, and how far each of its tests has got.
import ./setup { Assay, Concentration, Dilution, Microliters, Setup }

// What the reader makes of a cuvette.
pub type Reading = in_range(Concentration) | above_range

// The sample for one attempt at a test.
pub data Draw { ul: Microliters, dilution: Dilution, is_repeat: Bool = false }

// What the pipette brings to a draw from the tube that it was in before, the source. A source is
// strong if any of its readings is above the range, which isn't known until they've been taken.
// A source that casts `no_doubt` may still leave a trace.
pub type Carryover = no_doubt | pending(source: Text) | strong(source: Text)

// Why a test has no result.
pub type Reason =
  | unknown_test
  | not_enough_sample
  | above_range
  | above_range_and_not_enough_sample
  | doubted_and_not_enough_sample

pub type Outcome = measured(reading: Concentration, dilution: Dilution) | failed(Reason)

pub type Progress =
  | queued(Draw)
  | reacting(Draw, Carryover)
  | held(Draw, Outcome, source: Text)  // It has been read, and waits for the source's readings.
  | finished(Outcome)

// The volume that's set aside for a draw that hasn't been made yet.
fn Progress.reserved_ul(self) -> Microliters {
  if self is :queued(draw) { draw.ul } else { 0 }
}

pub fn Progress.awaits_first_reading(self) -> Bool {
  match self {
    :queued(draw) | :reacting(draw, _) => not draw.is_repeat
    :held(_, _, _) | :finished(_) => false
  }
}

// Whether this test can't be judged until more is known of that tube.
pub fn Progress.depends_on(self, tube: Str) -> Bool {
  match self {
    :reacting(_, :pending(source)) | :held(_, _, source) => source == tube
    else => false
  }
}

pub type Tube {
  pub readonly id: Text,
  pub readonly usable_ul: Microliters,
  pub readonly is_urgent: Bool,
  pub readonly drawn_ul: Microliters = 0,
  pub readonly tests: Map<Text, Progress> = Map(),
  pub readonly is_strong: Bool = false,

  // A test was skipped for want of sample, or starts diluted. Either way, the tube may be strong
  // with no reading above the range, so the pipette is washed on leaving it.
  pub readonly may_hide_strength: Bool = false,
}
  // The draws that have been made and those still to come fit in the usable volume.
  claim @drawn_ul + @tests.values().sum(progress => progress.reserved_ul()) <= @usable_ul

  // Only a draw changes what's left.
  claim every method { @usable_ul == old @usable_ul }
  claim every method except [draw] { @drawn_ul == old @drawn_ul }

  // An outcome is final, so nothing can call a finished tube back for a repeat.
  claim every method {
    every test, progress in old @tests {
      if progress is :finished(_) { @tests.get(test) == progress }
    }
  }

pub fn Tube.new(take id: Text, usable_ul: Microliters, is_urgent: Bool = false) -> Tube {
  Tube { id, usable_ul, is_urgent }
}

// The volume that no test has a claim on.
fn Tube.spare_ul(self) -> Int {
  // Other claims are stated with this, so it's pinned down here without the code's helper.
  claim result
      + @drawn_ul
      + @tests.values().sum(progress => if progress is :queued(draw) { draw.ul } else { 0 })
    == @usable_ul

  @usable_ul - @drawn_ul - @tests.values().sum(progress => Int(progress.reserved_ul()))
}

// Adds a test that starts at `dilution`, and sets its sample aside. Returns false if the test can't
// be run.
pub fn Tube.order(edit self, test: Str, setup: Setup, dilution: Dilution = 1) -> Bool {
  require not @tests.has(test)
  proved require if setup.tests.get(test) is some(assay) { assay.allows(dilution) }

  // A test is run, at that dilution, whenever it's offered and that draw fits.
  claim result
    == (setup.tests.get(test) is some(assay)
      and assay.sample_ul / dilution <= (old self).spare_ul())
  claim if result {
    @tests[test] is :queued(draw)
      and draw.dilution == dilution
      and draw.ul * dilution == setup.tests[test].sample_ul
  }

  // Finding the spare volume visits every test, and a tube may name any number that aren't offered.
  progress: Progress = match setup.tests.get(test) {
    some(assay) => first_attempt(assay, dilution, @spare_ul())
    none => :finished(:failed(:unknown_test))
  }

  @tests[test] = progress
  if progress is :finished(:failed(:not_enough_sample)) or dilution > 1 {
    @may_hide_strength = true
  }

  progress is :queued(_)
}

fn first_attempt(assay: Assay, dilution: Dilution, spare_ul: Int) -> Progress {
  ul = assay.sample_ul / dilution
  if ul > spare_ul { return :finished(:failed(:not_enough_sample)) }
  :queued(Draw { ul, dilution })
}

// Returns the sample that's set aside for a test.
pub fn Tube.next_draw(self, test: Str) -> Draw {
  some(:queued(draw)) = @tests.get(test) else panic("the test is queued")
  draw
}

// Takes the sample that was set aside for a test.
pub fn Tube.draw(edit self, test: Str, take carryover: Carryover) -> Draw {
  claim @drawn_ul == old @drawn_ul + result.ul and @drawn_ul <= @usable_ul

  draw = @next_draw(test)
  @tests[test] = :reacting(draw, carryover)
  @drawn_ul += draw.ul
  draw
}

// Returns true if the reading calls for a repeat, whose sample has then been set aside.
pub fn Tube.record(edit self, test: Str, reading: Reading, assay: Assay) -> Bool {
  claim result == (@tests[test] is :queued(_))

  spec before = (old @tests)[test]
  claim before is :reacting(_, _) and @is_strong == (old @is_strong or reading is :above_range)

  // A value is only given, or held, if it's the one that was read.
  claim if @tests[test] is :finished(:measured(value, _)) | :held(_, :measured(value, _), _) {
    reading == :in_range(value)
  }

  // The test isn't over while the tube before it may yet prove strong, and has no value if it has.
  claim if before is :reacting(_, :pending(_)) { @tests[test] is not :finished(_) }
  claim if before is :reacting(_, :strong(_)) {
    @tests[test] is :queued(_) | :finished(:failed(:doubted_and_not_enough_sample))
  }

  // A good reading is never thrown away.
  claim if before is :reacting(draw, :no_doubt) and reading is :in_range(value) {
    @tests[test] == :finished(:measured(value, draw.dilution))
  }

  // A reading above the range gets its diluted repeat if one fits, and a doubted one is only given
  // up if no draw does.
  spec spare_ul = (old self).spare_ul()
  claim if before is :reacting(draw, _)
      and reading is :above_range
      and diluted_repeat(assay, draw.dilution, spare_ul) is :queued(repeat) {
    @tests[test] == :queued(repeat)
  }

  claim if before is :reacting(draw, :strong(_)) and can_repeat(assay, draw, spare_ul) { result }
  claim if before is :reacting(draw, :strong(_)) and reading is :in_range(_) {
    @tests[test] == doubted_repeat(assay, draw, spare_ul)
  }

  // A strong test that can still reach its highest dilution never loses that chance to its own
  // repeat.
  claim if before is :reacting(draw, _) and reading is :above_range {
    every highest in assay.dilutions {
      if is_highest(assay, highest)
          and highest > draw.dilution
          and assay.sample_ul / highest <= spare_ul {
        @tests[test] is :queued(repeat)
          and (repeat.dilution == highest or assay.sample_ul / highest <= @spare_ul())
      }
    }
  }

  some(:reacting(draw, carryover)) = @tests.get(test) else panic("only a reacting test is read")
  progress = match reading {
    :in_range(value) => judge(assay, draw, :measured(value, draw.dilution), carryover, @spare_ul())
    :above_range => match diluted_repeat(assay, draw.dilution, @spare_ul()) {
      // It may be only the carryover that's too strong.
      :finished(outcome) => judge(assay, draw, outcome, carryover, @spare_ul())
      repeat => repeat
    }
  }

  @tests[test] = progress
  if reading is :above_range { @is_strong = true }
  progress is :queued(_)
}

// Tells a test how the tube before it turned out. Returns true as `record` does.
pub fn Tube.resolve(edit self, test: Str, take carryover: Carryover, assay: Assay) -> Bool {
  claim result == (@tests[test] is :queued(_))

  // A held outcome is released as it was, and only if the tube before it casts no doubt.
  spec before = (old @tests)[test]
  claim if before is :held(draw, outcome, _) {
    match old carryover {
      :no_doubt => @tests[test] == :finished(outcome)
      :pending(source) => @tests[test] == :held(draw, outcome, source)
      :strong(_) => @tests[test] is :queued(_) | :finished(:failed(:doubted_and_not_enough_sample))
    }
  }

  claim if before is :reacting(draw, _) { @tests[test] == :reacting(draw, old carryover) }

  // A doubted test is repeated whenever any draw fits.
  spec spare_ul = (old self).spare_ul()
  claim if before is :held(draw, _, _) and old carryover is :strong(_) {
    result == can_repeat(assay, draw, spare_ul)
      and @tests[test] == doubted_repeat(assay, draw, spare_ul)
  }

  progress: Progress = match @tests[test] {
    :reacting(draw, :pending(_)) => :reacting(draw, carryover)
    :held(draw, outcome, _) => judge(assay, draw, outcome, carryover, @spare_ul())
    else => panic("the test is waiting to hear of another tube")
  }

  @tests[test] = progress
  progress is :queued(_)
}

// What a pipette that has been in this tube would carry to the next, as far as its readings show.
// So it can be `:no_doubt` for a very strong tube that `may_hide_strength`, and only the wash after
// that one keeps the next safe. Repeats aren't waited for, since they're followed by a wash, and
// two tubes could otherwise wait for each other.
pub fn Tube.carryover(self) -> Carryover {
  claim if result is :no_doubt {
    not @is_strong and every _, progress in @tests {
      if progress is :queued(draw) | :reacting(draw, _) { draw.is_repeat }
    }
  }

  if @is_strong {
    :strong(@id)
  } else if @tests.any((_, progress) => progress.awaits_first_reading()) {
    :pending(@id)
  } else {
    :no_doubt
  }
}

// Decides whether a draw's outcome can be believed.
fn judge(
  assay: Assay,
  draw: Draw,
  outcome: Outcome,
  carryover: Carryover,
  spare_ul: Int,
) -> Progress {
  match carryover {
    :no_doubt => :finished(outcome)
    :pending(source) => :held(draw, outcome, source)
    :strong(_) => doubted_repeat(assay, draw, spare_ul)
  }
}

// Whether the same draw fits again, or one at any dilution does.
spec fn can_repeat(assay: Assay, draw: Draw, spare_ul: Int) -> Bool {
  draw.ul <= spare_ul or any dilution in assay.dilutions { assay.sample_ul / dilution <= spare_ul }
}

// Makes the same draw again if it fits, or else the mildest dilution that does. Nothing is kept
// back.
fn doubted_repeat(assay: Assay, draw: Draw, spare_ul: Int) -> Progress {
  claim (result is :queued(_)) == can_repeat(assay, draw, spare_ul)
  claim if draw.ul <= spare_ul { result == :queued(Draw { ..draw, is_repeat: true }) }
  claim if draw.ul > spare_ul and result is :queued(repeat) {
    assay.dilutions.has(repeat.dilution)
      and repeat.ul <= spare_ul
      and repeat.ul * repeat.dilution == assay.sample_ul
      and every milder in assay.dilutions {
        if milder < repeat.dilution { assay.sample_ul / milder > spare_ul }
      }
  }

  // It's never milder than the draw that was doubted.
  claim if draw.ul * draw.dilution == assay.sample_ul and result is :queued(repeat) {
    repeat.dilution >= draw.dilution
  }

  if draw.ul <= spare_ul { return :queued(Draw { ..draw, is_repeat: true }) }
  dilution = assay.dilutions.filter(each => assay.sample_ul / each <= spare_ul).min()
    else return :finished(:failed(:doubted_and_not_enough_sample))
  :queued(Draw { ul: assay.sample_ul / dilution, dilution, is_repeat: true })
}

spec fn is_highest(assay: Assay, dilution: Int) -> Bool {
  every other in assay.dilutions { other <= dilution }
}

// Whether a draw at this dilution fits, and then one at the highest too, unless it's that one.
spec fn leaves_enough(assay: Assay, dilution: Dilution, spare_ul: Int) -> Bool {
  left_ul = spare_ul - assay.sample_ul / dilution
  left_ul >= 0 and every highest in assay.dilutions {
    if is_highest(assay, highest) and highest != dilution { assay.sample_ul / highest <= left_ul }
  }
}

// Picks the mildest dilution beyond the last one, since each step costs precision, but not one that
// would leave too little to try the highest. Nothing is set aside for that.
fn diluted_repeat(assay: Assay, last: Dilution, spare_ul: Int) -> Progress {
  claim (result is :queued(_)) == any dilution in assay.dilutions {
    dilution > last and assay.sample_ul / dilution <= spare_ul
  }

  claim if result is :queued(draw) {
    draw.dilution > last and draw.ul <= spare_ul and draw.ul * draw.dilution == assay.sample_ul
  }

  claim if result is :queued(draw) {
    assay.dilutions.has(draw.dilution)
      and leaves_enough(assay, draw.dilution, spare_ul)
      and every milder in assay.dilutions {
        if last < milder < draw.dilution { not leaves_enough(assay, milder, spare_ul) }
      }
  }

  further = assay.dilutions.filter(dilution => dilution > last)
  highest = further.max() else return :finished(:failed(:above_range))
  smallest_ul = assay.sample_ul / highest
  if smallest_ul > spare_ul {
    return :finished(:failed(:above_range_and_not_enough_sample))
  }

  dilution =
    further.filter(each => assay.sample_ul / each + smallest_ul <= spare_ul).min() else highest
  :queued(Draw { ul: assay.sample_ul / dilution, dilution, is_repeat: true })
}

// Returns a test's outcome, once that's final.
pub fn Tube.outcome(self, test: Str) -> Outcome? {
  if @tests.get(test) is some(:finished(outcome)) { outcome } else { none }
}

pub fn Tube.is_finished(self) -> Bool {
  claim result == every _, progress in @tests { progress is :finished(_) }

  @tests.all((_, progress) => progress is :finished(_))
}
