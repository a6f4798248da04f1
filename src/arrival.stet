// A line of input, which announces one tube.
import format
import json { Json }
import ./setup { Concentration, Dilution, Setup, Volume }

// What's really in a sample, by the test that measures it. Only the simulator reads the values.
pub type Water = Map<Text, Concentration>

pub type ArrivalTime = Int where 0 <= it <= 1_000_000_000

pub data Arrival {
  id: Text,
  volume_ul: Volume,
  tests: Water,
  at: ArrivalTime = 0,  // The tube doesn't arrive before this second.
  is_urgent: Bool = false,
  starts: Map<Text, Start> = Map(),  // A test that isn't here starts undiluted.
}
  where not id.is_blank(), "id can't be blank",
    not tests.is_empty(), "a tube needs at least one test"

pub Arrival is Json {
  is_urgent as "urgent"
  starts as "dilute"
}

// What `dilute` gives for one test.
pub data Start { dilution: Dilution }

// It's written as a bare number. It has a reader of its own so that 0, 2.5 or "5" is refused in the
// same words as a dilution that the test lacks, and ahead of any later fault in the line.
pub Start is Json {
  fn put_to(self, edit out: json.Out, _: format.Levels) { out.put_int(@dilution) }

  fn get_from<I: format.Reader of json.In>(edit input: I, _: format.Levels) -> Start? {
    dilution = if input.int() is some(number) { Dilution.of(number) } else { none }
    Start { dilution: try input.read_or_unfit(dilution, bad_dilution) }
  }
}

const bad_dilution = "dilute names a test or a dilution that this tube cannot have"

pub data BadDilution {}

pub BadDilution is Shown {
  fn text(self) -> LogLine { bad_dilution }
}

// Whether `dilute` names only offered tests of this tube, each with 1 or one of its dilutions.
pub spec fn Arrival.has_allowed_starts(self, setup: Setup) -> Bool {
  every test, start in @starts {
    @tests.has(test)
      and setup.tests.has(test)
      and (start.dilution == 1 or setup.tests[test].dilutions.has(start.dilution))
  }
}

// This is the only place where `dilute` is checked. Later code relies on the claim.
pub fn Arrival.parse(line: [u8], setup: Setup) -> Arrival {
  claim if succeeds { result.has_allowed_starts(setup) }

  arrival = json.decode_strict<Arrival>(line) catch e {
    if "{e.reason}" == bad_dilution { fail BadDilution {} }  // This drops the value's path.
    fail e
  }

  arrival.check_starts(setup)
  arrival
}

fn Arrival.check_starts(self, setup: Setup) {
  claim succeeds == @has_allowed_starts(setup)

  for test, start in @starts {
    assay = setup.tests.get(test) else fail BadDilution {}
    if not (@tests.has(test) and assay.allows(start.dilution)) { fail BadDilution {} }
  }
}

pub fn Arrival.starting_dilution(self, test: Str) -> Dilution { @starts.get(test)?.dilution else 1 }
