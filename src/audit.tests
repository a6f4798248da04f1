// Checks the rules in NOTES.md against a finished run's events. It's written from those rules, and
// calls none of the controller's code.
import ./arrival { Arrival }
import ./events { Ejected, Event, Loaded, TestResult }
import ./setup { Setup }

// A tube's place among the arrivals. An id won't do, since a later tube may have the same one.
type Number = Int

// One dose and its reading. `after` is the other tube that the pipette came from unwashed.
data Attempt {
  tube: Number,
  test: Text,
  ul: Int,
  dosed_at: Int,
  after: Number?,
  is_first: Bool,
  is_above_range: Bool? = none,
}

type Audit {
  setup: Setup,
  arrivals: List<Arrival>,
  attempts: List<Attempt> = [],
  since_wash: List<Attempt> = [],
  pipette_busy_until: Int = 0,
  reader_busy_until: Int = 0,
  loaded: Int = 0,
  aboard: Map<Text, Number> = Map(),
}

// `arrivals` has the tubes that should have been loaded, in their order.
pub fn check_run(setup: Setup, arrivals: [Arrival], events: [Event]) {
  expect events.map(event => event.at).is_sorted()
  var audit = Audit { setup, arrivals: copy arrivals }
  for event in events {
    at = event.at
    match event.what.value {
      :loaded(loaded) => audit.load(at, loaded)
      :wash => audit.wash(at)
      :dosed(dose) => audit.dose(at, audit.number(dose.tube), dose.test, dose.ul)
      :read(read) => audit.read(at, audit.number(read.tube), read.test, read.is_above_range)
      :ejected(ejected) => audit.eject(ejected)
      else => {}
    }
  }

  expect audit.loaded == arrivals.size and audit.aboard.is_empty()
}

fn Audit.number(self, id: Str) -> Number { @aboard.get(id) else panic("it isn't on the rack") }

// What's left above the dead volume, in nanoliters.
fn Audit.left_nl(self, tube: Number) -> Int {
  drawn_ul = @attempts.sum(attempt => if attempt.tube == tube { attempt.ul } else { 0 })
  @arrivals[tube].volume_ul.units - @setup.dead_volume_ul.units - 1000 * drawn_ul
}

fn Audit.load(edit self, at: Int, loaded: Loaded) {
  tube = @loaded
  @loaded += 1
  expect loaded.tube == @arrivals[tube].id and at >= @arrivals[tube].at
  expect loaded.usable_ul == max(0, @left_nl(tube) / 1000)
  expect not @aboard.has(loaded.tube) and @aboard.size < @setup.rack_positions
  @aboard[loaded.tube] = tube
}

fn Audit.use_pipette(edit self, at: Int, seconds: Int) {
  expect at >= @pipette_busy_until
  @pipette_busy_until = at + seconds
}

fn Audit.wash(edit self, at: Int) {
  @use_pipette(at, @setup.wash_seconds)
  @since_wash.clear()
}

fn Audit.dose(edit self, at: Int, tube: Number, test: Str, ul: Int) {
  @use_pipette(at, @setup.dose_seconds)
  for earlier in @since_wash {
    expect not @setup.incompatible.has((earlier.test, test))
    expect not @setup.incompatible.has((test, earlier.test))
    expect earlier.is_first
  }

  after = @since_wash.last_where(earlier => earlier.tube != tube)?.tube
  is_first = not @attempts.any(earlier => earlier.tube == tube and earlier.test == test)
  expect is_first or @since_wash.is_empty()
  attempt = Attempt { tube, test, ul, dosed_at: at, after, is_first }
  @attempts.push(attempt)
  @since_wash.push(attempt)
  expect @left_nl(tube) >= 0
}

fn Audit.read(edit self, at: Int, tube: Number, test: Str, is_above_range: Bool) {
  began_at = at - @setup.read_seconds
  expect began_at >= @reader_busy_until
  @reader_busy_until = at
  edit attempt = @attempts.last_where(each => each.tube == tube and each.test == test)
    else panic("it was never dosed")
  expect attempt.is_above_range is none
  expect began_at - (attempt.dosed_at + @setup.dose_seconds) == @setup.tests[test].reaction_seconds
  attempt.is_above_range = is_above_range
}

fn Audit.eject(edit self, ejected: Ejected) {
  tube = @number(ejected.tube)
  @aboard.swap_remove(ejected.tube)
  own = @attempts.filter(attempt => attempt.tube == tube)
  expect own.all(attempt => attempt.is_above_range is not none)
  expect ejected.drawn_ul == own.sum(attempt => attempt.ul)
  expect ejected.results.keys() == @arrivals[tube].tests.keys()
  for test, outcome in ejected.results { @check_result(tube, test, outcome) }
}

fn Audit.has_read_strong(self, tube: Number) -> Bool {
  @attempts.any(attempt => attempt.tube == tube and attempt.is_above_range == true)
}

// Whether each of the tube's tests has had its first reading in range, or will never have one.
fn Audit.has_read_weak(self, tube: Number) -> Bool {
  @arrivals[tube].tests.keys().all(test => {
    match @attempts.first_where(attempt => attempt.tube == tube and attempt.test == test) {
      some(first) => first.is_above_range == false
      none =>
        not (@setup.tests.get(test) is some(assay) and assay.sample_ul * 1000 <= @left_nl(tube))
    }
  })
}

fn Audit.check_result(self, tube: Number, test: Str, outcome: TestResult) {
  expect (outcome.value is none) != (outcome.reason is none)
  assay = @setup.tests.get(test) else {
    expect outcome.reason == :unknown_test
    return
  }

  last = @attempts.last_where(attempt => attempt.tube == tube and attempt.test == test) else {
    expect outcome.reason == :not_enough_sample and @left_nl(tube) < assay.sample_ul * 1000
    return
  }

  if outcome.reason == :doubted_and_not_enough_sample {
    expect last.after is some(source) and @has_read_strong(source)
    expect @left_nl(tube) < last.ul * 1000
    return
  }

  if last.after is some(source) { expect @has_read_weak(source) }
  if last.is_above_range == true {
    smaller = assay.dilutions.map(each => assay.sample_ul / each).filter(ul => ul < last.ul)
    expect smaller.all(ul => @left_nl(tube) < ul * 1000)
    expect outcome.reason
      == if smaller.is_empty() { :above_range } else { :above_range_and_not_enough_sample }
    return
  }

  // The value is the truth, but for the reader's rounding and what a weak sample carries over.
  value = outcome.value else panic("a good reading has to give a value")
  dilution = assay.sample_ul / last.ul
  expect outcome.dilution == dilution
  error = value.units - @arrivals[tube].tests[test].units
  carried = if last.after is some(source) and @arrivals[source].tests.get(test) is some(left) {
    (left.units * @setup.carryover.units).ceil_div(1_000_000)
  } else {
    0
  }

  expect -dilution <= 2 * error <= dilution + 2 * carried
}
