// The simulated instrument. It isn't told of dilutions or bookings, so a wrong draw or a mistimed
// reading gives a wrong number, as it would on a real one.
import ./analyzer { Analyzer }
import ./arrival { Arrival, Water }
import ./schedule { Job, Time }
import ./setup { Amount, Microliters, Setup }
import ./tube { Reading, Tube }

data Cuvette { concentration: Amount, ul: Microliters, reacting_since: Time }

pub type Simulator {
  setup: Setup,
  rack: Map<Text, Water> = Map(),
  cuvettes: Map<Job, Cuvette> = Map(),

  // Since its last wash, the pipette has been in `visited`, and before that in `residue`.
  visited_tube: Text? = none,
  visited: Water = Map(),
  residue: Water = Map(),
}

pub fn Simulator.new(take setup: Setup) -> Simulator { Simulator { setup } }

pub Simulator is Analyzer {
  fn load(edit self, arrival: Arrival) { @rack[arrival.id] = arrival.tests }

  fn wash(edit self) {
    @visited.clear()
    @residue.clear()
    @visited_tube = none
  }

  fn dose(edit self, job: Job, ul: Microliters, began_at: Time) {
    if @visited_tube != job.tube {
      @residue = replace(edit @visited, @rack[job.tube])
      @visited_tube = job.tube
    }

    var concentration: Amount = @visited[job.test]
    if @residue.get(job.test) is some(left) {
      concentration += left.mul(@setup.carryover, :half_even) else panic("a fraction of it fits")
    }

    @cuvettes[job] = Cuvette { concentration, ul, reacting_since: began_at + @setup.dose_seconds }
  }

  // The color grows in step with the amount of sample and with the time that it has had.
  fn measure(edit self, job: Job, began_at: Time) -> Reading {
    cuvette = @cuvettes.swap_remove(job) else panic("only a dosed cuvette is read")
    assay = @setup.tests[job.test]
    seconds = began_at - cuvette.reacting_since
    color = cuvette.concentration.mul_div(
      cuvette.ul * seconds,
      assay.sample_ul * assay.reaction_seconds,
      :half_even,
    )
    if color is some(value) and value <= assay.max_reading {
      :in_range(value)
    } else {
      :above_range
    }
  }

  fn eject(edit self, tube: Tube) {
    @rack.swap_remove(tube.id)
    if @visited_tube == tube.id { @visited_tube = none }  // The next with this id is another tube.
  }
}
