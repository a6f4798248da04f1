// Checks the rules in NOTES.md and README.md against a finished run's events. It's written from
// those rules, and calls none of the controller's code.
import ./arrival { Arrival }
import ./events { Booked, Dosed, Doubted, Ejected, Event, Loaded, Settled, TestResult }
import ./setup { Setup }

// A tube's place among the arrivals. An id won't do, since a later tube may have the same one.
type Number = Int

// One dose and its reading. `after` is the other tube that the pipette came from unwashed.
data Attempt {
  tube: Number,
  test: Text,
  ul: Int,
  dosed_at: Int,
  after: Number?,
  is_first: Bool,
  is_above_range: Bool? = none,
  is_doubted: Bool = false,
  is_settled: Bool = false,  // It has given its test an outcome or a repeat.
}

// A draw that's still to be made.
data Order { tube: Number, test: Text, ul: Int, is_first: Bool }

type Audit {
  setup: Setup,
  arrivals: List<Arrival>,
  attempts: List<Attempt> = [],
  since_wash: List<Attempt> = [],
  pipette_busy_until: Int = 0,
  reader_busy_until: Int = 0,
  loaded: Int = 0,
  aboard: Map<Text, Number> = Map(),
  short: Set<Number> = Set(),  // The tubes that had a test skipped for want of sample.
  now: Int = 0,
  repeats: List<Order> = [],
  waiting: List<Order> = [],
  booked: (Order, Int)? = none,  // The next dose, and its time.
  has_just_washed: Bool = false,
  doubts_due: List<Doubted> = [],
  results_due: List<(Number, Text)> = [],
  early_results: Map<(Number, Text), TestResult> = Map(),
}

// `arrivals` has the tubes that should have been loaded, in their order.
pub fn check_run(setup: Setup, arrivals: [Arrival], events: [Event]) {
  var audit = Audit { setup, arrivals: copy arrivals }
  for event in events {
    audit.check_nothing_is_overdue(event)
    audit.now = event.at
    match event.what.value {
      :loaded(loaded) => audit.load(loaded)
      :wash => audit.wash()
      :booked(booked) => audit.book(booked)
      :dosed(dose) => audit.dose(dose)
      :read(read) => audit.read(audit.number(read.tube), read.test, read.is_above_range)
      :doubted(doubt) => {
        expect audit.doubts_due.first() == doubt
        audit.doubts_due.remove(0)
      }
      :result(settled) => audit.print_early(settled)
      :ejected(ejected) => audit.eject(ejected)
      :rushed(_) | :rejected(_) | :stopping => {}
    }
  }

  expect audit.loaded == arrivals.size and audit.aboard.is_empty()
}

// Nothing is left out or put off: a wash is followed by its booking, a doubt and an urgent result
// are reported and a finished tube leaves at once, and the pipette is never idle while a test waits
// to be booked.
fn Audit.check_nothing_is_overdue(self, event: Event) {
  what = event.what.value
  expect event.at >= @now
  if @has_just_washed { expect what is :booked(_) and event.at == @now }
  if not @doubts_due.is_empty() {
    expect what is :doubted(_) and event.at == @now
  } else if not @results_due.is_empty() {
    expect what is :result(_) and event.at == @now
  } else if @aboard.any((_, tube) => @is_finished(tube)) {
    expect what is :ejected(_) and event.at == @now
  }

  if event.at > @now and @booked is none and not @orders().is_empty() {
    expect event.at <= @pipette_busy_until
  }
}

fn Audit.number(self, id: Str) -> Number { @aboard.get(id) else panic("it isn't on the rack") }

fn Audit.is_urgent(self, tube: Number) -> Bool { @arrivals[tube].is_urgent }

// The dilution that a test's line asked for.
fn Audit.start(self, tube: Number, test: Str) -> Int {
  @arrivals[tube].starts.get(test)?.dilution else 1
}

fn Audit.starts_diluted(self, tube: Number) -> Bool {
  @arrivals[tube].starts.any((_, start) => start.dilution > 1)
}

fn Audit.first_ul(self, tube: Number, test: Str) -> Int {
  @setup.tests[test].sample_ul / @start(tube, test)
}

// What's left above the dead volume, in nanoliters.
fn Audit.left_nl(self, tube: Number) -> Int {
  drawn_ul = @attempts.sum(attempt => if attempt.tube == tube { attempt.ul } else { 0 })
  @arrivals[tube].volume_ul.units - @setup.dead_volume_ul.units - 1000 * drawn_ul
}

// The draws that are still to be made.
fn Audit.orders(self) -> List<Order> {
  if @booked is some((order, _)) { [order] + @repeats + @waiting } else { @repeats + @waiting }
}

// The draw that has to be booked next.
fn Audit.next_order(self) -> Order {
  unbooked = @repeats + @waiting
  unbooked.first_where(order => @is_urgent(order.tube)) else unbooked[0]
}

// Whether a tube can supply this much, beyond what's set aside for its other tests.
fn Audit.can_spare(self, tube: Number, ul: Int) -> Bool {
  set_aside_ul = @orders().sum(order => if order.tube == tube { order.ul } else { 0 })
  1000 * (set_aside_ul + ul) <= @left_nl(tube)
}

fn Audit.is_finished(self, tube: Number) -> Bool {
  @orders().all(order => order.tube != tube)
    and @attempts.all(attempt => attempt.tube != tube or attempt.is_settled)
}

fn Audit.load(edit self, loaded: Loaded) {
  tube = @loaded
  @loaded += 1
  expect loaded.tube == @arrivals[tube].id and @now >= @arrivals[tube].at
  expect loaded.usable_ul == max(0, @left_nl(tube) / 1000)
  expect not @aboard.has(loaded.tube) and @aboard.size < @setup.rack_positions
  expect loaded.urgent == if @is_urgent(tube) { some(true) } else { none }
  @aboard[loaded.tube] = tube
  expect @aboard.count((_, each) => not @is_urgent(each))
    <= @setup.rack_positions - @setup.urgent_positions
  for test in @arrivals[tube].tests.keys() {
    if not @setup.tests.has(test) { continue }
    ul = @first_ul(tube, test)
    if @can_spare(tube, ul) {
      @waiting.push(Order { tube, test, ul, is_first: true })
    } else {
      @short.add(tube)
    }
  }

  for test in @arrivals[tube].tests.keys() { @note_if_final(tube, test) }
}

// An urgent test's result is due once it has no draw to come, and no attempt in question.
fn Audit.note_if_final(edit self, tube: Number, test: Str) {
  if @is_urgent(tube)
      and not @early_results.has((tube, test))
      and @orders().all(order => order.tube != tube or order.test != test)
      and @attempts.all(each => each.tube != tube or each.test != test or each.is_settled) {
    @results_due.push_unique((tube, test))
  }
}

fn Audit.print_early(edit self, settled: Settled) {
  tube = @number(settled.tube)
  expect @results_due.first() == (tube, settled.test)
  @early_results[@results_due.remove(0)] = settled.outcome.value
}

// When the reading begins, for a dose that begins at `dose_at`.
fn Audit.read_at(self, test: Str, dose_at: Int) -> Int {
  dose_at + @setup.dose_seconds + @setup.tests[test].reaction_seconds
}

// When each cuvette that's still reacting will be read.
fn Audit.reader_turns(self) -> List<Int> {
  @attempts.filter_map(attempt => {
    if attempt.is_above_range is none { @read_at(attempt.test, attempt.dosed_at) } else { none }
  })
}

// A reading wins a tie, so one that ends at this second comes ahead of the pipette's work.
fn Audit.check_readings_came_first(self) {
  expect @reader_turns().all(turn => turn + @setup.read_seconds > @now)
}

fn Audit.use_pipette(edit self, seconds: Int) {
  @check_readings_came_first()
  expect @now >= @pipette_busy_until
  @pipette_busy_until = @now + seconds
}

// The other tube that the pipette would come from unwashed.
fn Audit.tube_before(self, tube: Number) -> Number? {
  @since_wash.last_where(earlier => earlier.tube != tube)?.tube
}

fn Audit.needs_wash(self, order: Order) -> Bool {
  not order.is_first
    or (@tube_before(order.tube) is some(source)
      and (@has_read_strong(source) or @short.has(source) or @starts_diluted(source)))
    or @since_wash.any(earlier => {
      not earlier.is_first
        or (@is_urgent(order.tube) and not @is_urgent(earlier.tube))
        or @setup.incompatible.has((earlier.test, order.test))
        or @setup.incompatible.has((order.test, earlier.test))
    })
}

fn Audit.wash(edit self) {
  expect @booked is none and @needs_wash(@next_order())
  @use_pipette(@setup.wash_seconds)
  @since_wash.clear()
  @has_just_washed = true
}

// The next test in line gets the first dose for which the pipette and then the reader are free.
fn Audit.book(edit self, booked: Booked) {
  @check_readings_came_first()
  expect @booked is none
  order = @next_order()
  @repeats.retain(each => each != order)
  @waiting.retain(each => each != order)
  expect (@number(booked.tube), booked.test) == (order.tube, order.test)
  expect @has_just_washed or (@now >= @pipette_busy_until and not @needs_wash(order))

  turns = @reader_turns()
  var dose_at = max(@now, @pipette_busy_until)
  while turns.any(turn => (turn - @read_at(order.test, dose_at)).abs() < @setup.read_seconds) {
    dose_at += 1
  }

  expect (booked.dose_at, booked.read_at) == (dose_at, @read_at(order.test, dose_at))
  @booked = (order, dose_at)
  @has_just_washed = false
}

fn Audit.dose(edit self, dose: Dosed) {
  Dosed { test, ul, .. } = dose
  tube = @number(dose.tube)
  @use_pipette(@setup.dose_seconds)
  for earlier in @since_wash {
    expect not @setup.incompatible.has((earlier.test, test))
    expect not @setup.incompatible.has((test, earlier.test))
    expect earlier.is_first
    expect @is_urgent(earlier.tube) or not @is_urgent(tube)
    expect earlier.tube == tube or not @starts_diluted(earlier.tube)
  }

  is_first = not @attempts.any(earlier => earlier.tube == tube and earlier.test == test)
  expect is_first or @since_wash.is_empty()
  expect @booked == (Order { tube, test, ul, is_first }, @now)
  expect ul * dose.dilution == @setup.tests[test].sample_ul
  expect dose.dilution >= @start(tube, test)
  @booked = none
  attempt = Attempt { tube, test, ul, dosed_at: @now, after: @tube_before(tube), is_first }
  @attempts.push(attempt)
  @since_wash.push(attempt)
  expect @left_nl(tube) >= 0
  @settle(@attempts.size - 1)
}

fn Audit.read(edit self, tube: Number, test: Str, is_above_range: Bool) {
  began_at = @now - @setup.read_seconds
  expect began_at >= @reader_busy_until
  @reader_busy_until = @now
  place = @attempts.find_last_where(each => each.tube == tube and each.test == test)
    else panic("it was never dosed")
  expect @attempts[place].is_above_range is none
  expect began_at == @read_at(test, @attempts[place].dosed_at)
  @attempts[place].is_above_range = is_above_range
  if is_above_range { @dilute(place) }
  @settle(place)
  for other in 0..@attempts.size { @settle(other) }
  @note_if_final(tube, test)
  for other in copy @aboard.values() {
    for each in @arrivals[other].tests.keys() { @note_if_final(other, each) }
  }
}

fn Audit.diluted_draws(self, test: Str) -> List<Int> {
  assay = @setup.tests[test]
  assay.dilutions.map(dilution => assay.sample_ul / dilution)
}

// Orders the largest smaller draw that the tube can spare along with the smallest, which itself has
// only to fit.
fn Audit.dilute(edit self, place: Int) {
  Attempt { tube, test, ul: last_ul, .. } = @attempts[place]
  draws = @diluted_draws(test)
  smallest = draws.min() else return
  possible = draws.filter(each => {
    each < last_ul and @can_spare(tube, if each == smallest { each } else { each + smallest })
  })

  ul = possible.max() else return
  @repeats.push(Order { tube, test, ul, is_first: false })
  @attempts[place].is_settled = true
}

// Works out what follows for an attempt from all that has been read so far.
fn Audit.settle(edit self, place: Int) {
  if @attempts[place].is_settled { return }
  Attempt { tube, test, ul, after, is_above_range, is_doubted, .. } = @attempts[place]
  if after is some(source) and not @has_read_weak(source) {
    if not @has_read_strong(source) { return }
    if not is_doubted {
      @doubts_due.push(Doubted { tube: @arrivals[tube].id, test, after: @arrivals[source].id })
      @attempts[place].is_doubted = true
    }

    // One that read above the range is only here if it couldn't be diluted.
    further = @diluted_draws(test).filter(each => each < ul)
    draws = if is_above_range == false { [ul] + further } else { [ul] }
    if is_above_range is not none
        and draws.filter(each => @can_spare(tube, each)).max() is some(most) {
      @repeats.push(Order { tube, test, ul: most, is_first: false })
    }
  }

  @attempts[place].is_settled = is_above_range is not none
}

fn Audit.eject(edit self, ejected: Ejected) {
  tube = @number(ejected.tube)
  expect @is_finished(tube)
  @aboard.swap_remove(ejected.tube)
  own = @attempts.filter(attempt => attempt.tube == tube)
  expect own.all(attempt => attempt.is_above_range is not none)
  expect ejected.drawn_ul == own.sum(attempt => attempt.ul)
  expect ejected.results.keys() == @arrivals[tube].tests.keys()
  for test, outcome in ejected.results {
    @check_result(tube, test, outcome)
    if @is_urgent(tube) { expect @early_results.get((tube, test)) == outcome }
  }
}

fn Audit.has_read_strong(self, tube: Number) -> Bool {
  @attempts.any(attempt => attempt.tube == tube and attempt.is_above_range == true)
}

// Whether each offered test that was ordered on the tube has had a first reading, undiluted and in
// range.
fn Audit.has_read_weak(self, tube: Number) -> Bool {
  @arrivals[tube].tests.keys().all(test => {
    match @attempts.first_where(attempt => attempt.tube == tube and attempt.test == test) {
      some(first) => first.is_above_range == false and @start(tube, test) == 1
      none => not @setup.tests.has(test)
    }
  })
}

// Whether the water is above the range in an offered test that was ordered, read or not.
fn Audit.is_truly_strong(self, tube: Number) -> Bool {
  @arrivals[tube].tests.any((test, truth) => {
    @setup.tests.get(test) is some(assay) and truth > assay.max_reading
  })
}

fn Audit.check_result(self, tube: Number, test: Str, outcome: TestResult) {
  expect (outcome.value is none) != (outcome.reason is none)
  assay = @setup.tests.get(test) else {
    expect outcome.reason == :unknown_test
    return
  }

  // A tube with one test, and enough for a first draw and the smallest, isn't short of sample.
  arrival = @arrivals[tube]
  first_ul = @first_ul(tube, test)
  enough_ul = first_ul + assay.sample_ul / (assay.dilutions.max() else 1)
  if arrival.tests.size == 1
      and arrival.volume_ul.units >= @setup.dead_volume_ul.units + 1000 * enough_ul {
    expect outcome.reason is none | some(:above_range)
  }

  last = @attempts.last_where(attempt => attempt.tube == tube and attempt.test == test) else {
    expect outcome.reason == :not_enough_sample and @left_nl(tube) < first_ul * 1000
    return
  }

  if outcome.reason == :doubted_and_not_enough_sample {
    expect last.after is some(source) and @has_read_strong(source)
    expect ([last.ul] + @diluted_draws(test)).all(ul => @left_nl(tube) < ul * 1000)
    return
  }

  if last.after is some(source) { expect @has_read_weak(source) }
  if last.is_above_range == true {
    smaller = @diluted_draws(test).filter(ul => ul < last.ul)
    expect smaller.all(ul => @left_nl(tube) < ul * 1000)
    expect outcome.reason
      == if smaller.is_empty() { :above_range } else { :above_range_and_not_enough_sample }
    return
  }

  // The value is the truth, but for the reader's rounding and what a weak sample carries over.
  value = outcome.value else panic("a good reading has to give a value")
  if last.after is some(source) { expect not @is_truly_strong(source) }
  dilution = assay.sample_ul / last.ul
  expect outcome.dilution == dilution
  error = value.units - @arrivals[tube].tests[test].units
  carried = if last.after is some(source) and @arrivals[source].tests.get(test) is some(left) {
    (left.units * @setup.carryover.units).ceil_div(1_000_000)
  } else {
    0
  }

  expect -dilution <= 2 * error <= dilution + 2 * carried
}
