// How a tube gets its place on the rack, and how it leaves.
part of controller

pub fn Controller.has_room_for(self, arrival: Arrival) -> Bool {
  // No tube is kept from a place that it may take.
  claim result
    == (@rack.size < @setup.rack_positions
      and (arrival.is_urgent
        or @rack.values().count(tube => not tube.is_urgent) + @setup.urgent_positions
          < @setup.rack_positions))

  if @rack.size >= @setup.rack_positions { return false }

  // The routine tubes needn't be counted until the rack is nearly full.
  routine_places = @setup.rack_positions - @setup.urgent_positions
  arrival.is_urgent
    or @rack.size < routine_places
    or @rack.count((_, tube) => not tube.is_urgent) < routine_places
}

// Puts a tube on the rack, and queues each of its tests that can be run.
pub fn Controller.load(edit self, arrival: Arrival) {
  proved require @has_room_for(arrival) and not @rack.has(arrival.id)
  proved require @is_at_rest() and arrival.has_allowed_starts(@setup)

  claim every id: Text {
    if @rack.has(id) { (old @rack).has(id) or id == arrival.id }
  }

  // Which tests fit is judged by this analyzer's own setup.
  claim before Tube.order(_, _, setup, _) { identical(setup, old @setup) }

  spec history = @instrument.history
  tube = order_tests(arrival, @setup)
  spec new_tube = tube  // The proof needs it after it has moved to the rack.
  usable_ul = tube.usable_ul
  queue_first_attempts(edit @backlog, tube)
  @instrument.load(arrival, proof_only(queued_tests(tube)))
  @rack[arrival.id] = tube

  // The new tube upsets nothing that was there.
  proof {
    agreement.load_keeps_lanes(history, old @backlog, @backlog, arrival, new_tube)
    agreement.load_keeps_washes(history, arrival, queued_tests(new_tube))
    agreement.load_keeps_waits(history, old @rack, @rack, @pipette, arrival, queued_tests(new_tube))
  }

  urgent: Bool? = if arrival.is_urgent { true } else { none }
  @report(:loaded(Loaded { tube: arrival.id, usable_ul, urgent }))
  if arrival.is_urgent {
    for test, _ in arrival.tests { @report_any_result(Job { tube: arrival.id, test }) }
  }

  @eject_finished()
}

// Sets sample aside for the tests in their order, as far as it goes.
fn order_tests(arrival: Arrival, setup: Setup) -> Tube {
  proved require arrival.has_allowed_starts(setup)
  claim is_new(result, arrival, setup)
  claim every test: Text { result.tests.has(test) == arrival.tests.has(test) }

  var tube = Tube.new(arrival.id, setup.usable_ul(arrival.volume_ul), arrival.is_urgent)
  for test, _ in arrival.tests {
    invariant is_new(tube, arrival, setup)
    invariant every each: Text {
      tube.tests.has(each) == (arrival.tests.has(each) and not _rest.has(each))
    }

    _ = tube.order(test, setup, arrival.starting_dilution(test))
  }

  tube
}

fn queue_first_attempts(edit backlog: Backlog, tube: Tube) {
  claim has_first_attempts(backlog, old backlog, tube, but: SpecMap())

  for test, progress in tube.tests {
    invariant has_first_attempts(backlog, old backlog, tube, but: _rest)

    if progress is :queued(_) {
      backlog.add(Job { tube: tube.id, test }, tube.is_urgent, is_repeat: false)
    }
  }
}

fn Controller.eject_finished(edit self) {
  proved require @is_up_to_date()
  claim @is_at_rest()

  finished = copy @rack.filter((_, tube) => tube.is_finished())
  for _, tube in finished {
    invariant every id, each in _rest { @rack.get(id) is some(aboard) and identical(aboard, each) }
    invariant @is_up_to_date()
    invariant every id, each in @rack {
      if each.is_finished() { _rest.has(id) }
    }

    @eject(tube)
  }
}

fn Controller.eject(edit self, tube: Tube) {
  proved require tube.is_finished()
  proved require @rack.get(tube.id) is some(aboard) and identical(aboard, tube)
  proved require @is_up_to_date()
  claim @is_up_to_date()
  claim every id: Text {
    if id == tube.id { not @rack.has(id) } else { identical(@rack.get(id), (old @rack).get(id)) }
  }

  // What's reported is what the instrument's rules were proved of.
  claim @events.last() is some(event)
    and event.what.value is :ejected(ejected)
    and ejected.tube == tube.id
    and ejected.drawn_ul == tube.drawn_ul
    and every test: Text {
      if tube.tests.get(test) is some(:finished(outcome)) {
        ejected.results.get(test) == TestResult.of(outcome)
      } else {
        not ejected.results.has(test)
      }
    }

  var results = Map<Text, TestResult>()
  for test, progress in tube.tests {
    invariant every each: Text {
      if tube.tests.get(each) is some(:finished(outcome)) and not _rest.has(each) {
        results.get(each) == TestResult.of(outcome)
      } else {
        not results.has(each)
      }
    }

    :finished(outcome) = progress else panic("the tube is finished")
    results[test] = TestResult.of(outcome)
  }

  // A finished tube has had all its first readings, as the instrument requires.
  proof agreement.carryover_is_true(@instrument.history, @rack, tube.id)
  @instrument.eject(tube)
  @rack.swap_remove(tube.id)
  @pipette.forget(tube.id)
  @report(:ejected(Ejected { tube: tube.id, drawn_ul: tube.drawn_ul, results }))
}
