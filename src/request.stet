// What a line of input asks for.
import json { Json }
import ./arrival { Arrival, ArrivalTime }
import ./setup { Setup }

// Makes a waiting tube urgent.
pub data Rush { tube: Text, at: ArrivalTime = 0 }

pub Rush is Json { tube as "rush" }

pub type Request = tube(Arrival) | rush(Rush) | bad(reason: Text)

// Nearly every line is a tube, so that's tried first.
pub fn Request.parse(line: [u8], setup: Setup) -> Request {
  claim if result is :tube(arrival) { arrival.has_allowed_starts(setup) }

  arrival = Arrival.parse(line, setup) catch e {
    return if is_meant_as_rush(line) { parse_rush(line) } else { :bad("{e}") }
  }

  :tube(arrival)
}

fn is_meant_as_rush(line: [u8]) -> Bool {
  // The line is only parsed again if it could have that name, plain or escaped.
  if not (line.contains("rush") or line.has('\\')) { return false }

  doc = json.parse(line) catch _ { return false }
  doc.root().get("rush") is not none and doc.root().get("id") is none
}

fn parse_rush(line: [u8]) -> Request {
  rush = json.decode_strict<Rush>(line) catch e { return :bad("{e}") }
  :rush(rush)
}

// The id of the tube that it's about.
pub fn Request.id(self) -> Text? {
  match self {
    :tube(arrival) => arrival.id
    :rush(rush) => rush.tube
    :bad(_) => none
  }
}

// The earliest second at which it arrives. Any time in a bad line is ignored.
pub fn Request.at(self) -> ArrivalTime {
  match self {
    :tube(arrival) => arrival.at
    :rush(rush) => rush.at
    :bad(_) => 0
  }
}
