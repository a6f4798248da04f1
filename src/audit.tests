// Checks the rules in NOTES.md against a finished run's events. It's written from those rules, and
// calls none of the controller's code. The tubes' ids have to differ.
import ./arrival { Arrival }
import ./events { Ejected, Event, TestResult }
import ./setup { Setup }

// One dose and its reading. `after` is the other tube that the pipette came from unwashed.
data Attempt {
  tube: Text,
  test: Text,
  ul: Int,
  dosed_at: Int,
  after: Text?,
  is_first: Bool,
  is_above_range: Bool? = none,
}

type Audit {
  setup: Setup,
  arrivals: List<Arrival>,
  attempts: List<Attempt> = [],
  since_wash: List<Attempt> = [],
  pipette_busy_until: Int = 0,
  reader_busy_until: Int = 0,
  aboard: Set<Text> = Set(),
  ejected: List<Text> = [],
}

pub fn check_run(setup: Setup, arrivals: [Arrival], events: [Event]) {
  expect events.map(event => event.at).is_sorted()
  var audit = Audit { setup, arrivals: copy arrivals }
  for event in events {
    match event.what.value {
      :loaded(loaded) => audit.load(event.at, loaded.tube)
      :wash => audit.wash(event.at)
      :dosed(dose) => audit.dose(event.at, dose.tube, dose.test, dose.ul)
      :read(reading) => audit.read(event.at, reading.tube, reading.test, reading.is_above_range)
      :ejected(ejected) => audit.eject(ejected)
      else => {}
    }
  }

  expect audit.ejected.sorted() == arrivals.map(arrival => arrival.id).sorted()
}

fn Audit.arrival(self, id: Str) -> Arrival {
  @arrivals.first_where(arrival => arrival.id == id) else panic("no such tube was sent")
}

// What's left above the dead volume, in nanoliters.
fn Audit.left_nl(self, id: Str) -> Int {
  drawn_ul = @attempts.filter(attempt => attempt.tube == id).sum(attempt => attempt.ul)
  @arrival(id).volume_ul.units - @setup.dead_volume_ul.units - 1000 * drawn_ul
}

fn Audit.load(edit self, at: Int, id: Str) {
  expect at >= @arrival(id).at
  expect @aboard.add(id) and @aboard.size <= @setup.rack_positions
}

fn Audit.use_pipette(edit self, at: Int, seconds: Int) {
  expect at >= @pipette_busy_until
  @pipette_busy_until = at + seconds
}

fn Audit.wash(edit self, at: Int) {
  @use_pipette(at, @setup.wash_seconds)
  @since_wash.clear()
}

fn Audit.dose(edit self, at: Int, tube: Str, test: Str, ul: Int) {
  expect @aboard.has(tube)
  @use_pipette(at, @setup.dose_seconds)
  for earlier in @since_wash {
    expect not @setup.incompatible.has((earlier.test, test))
    expect not @setup.incompatible.has((test, earlier.test))
    expect earlier.is_first
  }

  after = @since_wash.last_where(earlier => earlier.tube != tube)?.tube
  is_first = not @attempts.any(earlier => earlier.tube == tube and earlier.test == test)
  expect is_first or @since_wash.is_empty()
  attempt = Attempt { tube, test, ul, dosed_at: at, after, is_first }
  @attempts.push(attempt)
  @since_wash.push(attempt)
  expect @left_nl(tube) >= 0
}

fn Audit.read(edit self, at: Int, tube: Str, test: Str, is_above_range: Bool) {
  began_at = at - @setup.read_seconds
  expect began_at >= @reader_busy_until and @aboard.has(tube)
  @reader_busy_until = at
  edit attempt = @attempts.last_where(each => each.tube == tube and each.test == test)
    else panic("it was never dosed")
  expect attempt.is_above_range is none
  expect began_at - (attempt.dosed_at + @setup.dose_seconds) == @setup.tests[test].reaction_seconds
  attempt.is_above_range = is_above_range
}

fn Audit.eject(edit self, ejected: Ejected) {
  id = ejected.tube
  expect @aboard.has(id)
  @aboard.swap_remove(id)
  @ejected.push(id)
  own = @attempts.filter(attempt => attempt.tube == id)
  expect own.all(attempt => attempt.is_above_range is not none)
  expect ejected.drawn_ul == own.sum(attempt => attempt.ul)
  expect ejected.results.keys() == @arrival(id).tests.keys()
  for test, outcome in ejected.results { @check_result(id, test, outcome) }
}

fn Audit.has_read_strong(self, id: Str) -> Bool {
  @attempts.any(attempt => attempt.tube == id and attempt.is_above_range == true)
}

// Whether each of the tube's tests has had its first reading in range, or will never have one.
fn Audit.has_read_weak(self, id: Str) -> Bool {
  @arrival(id).tests.keys().all(test => {
    match @attempts.first_where(attempt => attempt.tube == id and attempt.test == test) {
      some(first) => first.is_above_range == false
      none => not (@setup.tests.get(test) is some(assay) and assay.sample_ul * 1000 <= @left_nl(id))
    }
  })
}

fn Audit.check_result(self, id: Str, test: Str, outcome: TestResult) {
  expect (outcome.value is none) != (outcome.reason is none)
  assay = @setup.tests.get(test) else {
    expect outcome.reason == :unknown_test
    return
  }

  last = @attempts.last_where(attempt => attempt.tube == id and attempt.test == test) else {
    expect outcome.reason == :not_enough_sample and @left_nl(id) < assay.sample_ul * 1000
    return
  }

  if outcome.reason == :doubted_and_not_enough_sample {
    expect last.after is some(source) and @has_read_strong(source)
    expect @left_nl(id) < last.ul * 1000
    return
  }

  if last.after is some(source) { expect @has_read_weak(source) }
  if last.is_above_range == true {
    smaller = assay.dilutions.map(each => assay.sample_ul / each).filter(ul => ul < last.ul)
    expect smaller.all(ul => @left_nl(id) < ul * 1000)
    expect outcome.reason
      == if smaller.is_empty() { :above_range } else { :above_range_and_not_enough_sample }
    return
  }

  // The value is the truth, but for the reader's rounding and what a weak sample carries over.
  value = outcome.value else panic("a good reading has to give a value")
  dilution = assay.sample_ul / last.ul
  expect outcome.dilution == dilution
  error = value.units - @arrival(id).tests[test].units
  carried = if last.after is some(source) and @arrival(source).tests.get(test) is some(left) {
    (left.units * @setup.carryover.units).ceil_div(1_000_000)
  } else {
    0
  }

  expect -dilution <= 2 * error <= dilution + 2 * carried
}
