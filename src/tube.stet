// A tube on the rack: how much of it is left, and how far each of its tests has got.
import ./setup { Assay, Concentration, Dilution, Microliters, Setup }

// What the reader makes of a cuvette.
pub type Reading = in_range(Concentration) | above_range

// The sample for one attempt at a test.
pub data Draw { ul: Microliters, dilution: Dilution, is_repeat: Bool = false }

// Why a test has no result.
pub type Reason = unknown_test | not_enough_sample | above_range | above_range_and_not_enough_sample

pub type Outcome = measured(reading: Concentration, dilution: Dilution) | failed(Reason)
pub type Progress = queued(Draw) | reacting(Draw) | finished(Outcome)

// The volume that's set aside for a draw that hasn't been made yet.
fn Progress.reserved_ul(self) -> Microliters {
  if self is :queued(draw) { draw.ul } else { 0 }
}

pub type Tube {
  pub readonly id: Text,
  pub readonly usable_ul: Microliters,
  pub readonly drawn_ul: Microliters = 0,
  pub readonly tests: Map<Text, Progress> = Map(),
}
  // The draws that have been made and those still to come fit in the usable volume.
  claim @drawn_ul + @tests.values().sum(progress => progress.reserved_ul()) <= @usable_ul

pub fn Tube.new(take id: Text, usable_ul: Microliters) -> Tube { Tube { id, usable_ul } }

// The volume that no test has a claim on.
fn Tube.spare_ul(self) -> Int {
  @usable_ul - @drawn_ul - @tests.values().sum(progress => Int(progress.reserved_ul()))
}

// Adds a test, and sets its sample aside. Returns false if the test can't be run.
pub fn Tube.order(edit self, test: Str, setup: Setup) -> Bool {
  require not @tests.has(test)

  progress = first_attempt(setup.tests.get(test), @spare_ul())
  @tests[test] = progress
  progress is :queued(_)
}

fn first_attempt(offered: read Assay?, spare_ul: Int) -> Progress {
  assay = offered else return :finished(:failed(:unknown_test))
  if assay.sample_ul > spare_ul { return :finished(:failed(:not_enough_sample)) }
  :queued(Draw { ul: assay.sample_ul, dilution: 1 })
}

// Returns the sample that's set aside for a test.
pub fn Tube.next_draw(self, test: Str) -> Draw {
  some(:queued(draw)) = @tests.get(test) else panic("the test is queued")
  draw
}

// Takes the sample that was set aside for a test.
pub fn Tube.draw(edit self, test: Str) -> Draw {
  claim @drawn_ul == old @drawn_ul + result.ul and @drawn_ul <= @usable_ul

  draw = @next_draw(test)
  @tests[test] = :reacting(draw)
  @drawn_ul += draw.ul
  draw
}

// Returns true if the reading calls for a repeat, whose sample has then been set aside.
pub fn Tube.record(edit self, test: Str, reading: Reading, assay: Assay) -> Bool {
  some(:reacting(draw)) = @tests.get(test) else panic("only a reacting test is read")
  progress: Progress = match reading {
    :in_range(value) => :finished(:measured(value, draw.dilution))
    :above_range => diluted_repeat(assay, draw.dilution, @spare_ul())
  }

  @tests[test] = progress
  progress is :queued(_)
}

// Picks the mildest dilution that's beyond the last one and that the tube can supply, since each
// step of dilution costs precision.
fn diluted_repeat(assay: Assay, last: Dilution, spare_ul: Int) -> Progress {
  claim (result is :queued(_)) == any dilution in assay.dilutions {
    dilution > last and assay.sample_ul / dilution <= spare_ul
  }

  claim if result is :queued(draw) {
    draw.dilution > last and draw.ul <= spare_ul and draw.ul * draw.dilution == assay.sample_ul
  }

  claim if result is :queued(draw) {
    every milder in assay.dilutions {
      if last < milder < draw.dilution { assay.sample_ul / milder > spare_ul }
    }
  }

  further = assay.dilutions.filter(dilution => dilution > last)
  if further.is_empty() { return :finished(:failed(:above_range)) }
  dilution = further.filter(each => assay.sample_ul / each <= spare_ul).min()
    else return :finished(:failed(:above_range_and_not_enough_sample))
  :queued(Draw { ul: assay.sample_ul / dilution, dilution, is_repeat: true })
}

pub fn Tube.is_finished(self) -> Bool {
  claim result == every _, progress in @tests { progress is :finished(_) }

  @tests.all((_, progress) => progress is :finished(_))
}
