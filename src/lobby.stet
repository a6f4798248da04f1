// The tubes that have arrived, and are waiting for a place on the rack.
import ./arrival { Arrival }

// While this many tubes are waiting, no further line arrives.
const capacity = 10_000

// A tube, and the number of the line that announced it.
pub data Waiting { line: Int, arrival: Arrival }

pub type Lobby {
  urgent: Deque<Waiting> = Deque(),
  routine: Deque<Waiting> = Deque(),
  ids: Set<Text> = Set(),
}
  claim every id: Text {
    @count_of(id) == if @ids.has(id) { 1 } else { 0 }
  }
  claim every tube in @urgent.items() { tube.arrival.is_urgent }
  claim every tube in @routine.items() { not tube.arrival.is_urgent }

pub spec fn Lobby.tubes(self) -> [Waiting] { @urgent.items() + @routine.items() }

// How many of the tubes have this id.
pub spec fn Lobby.count_of(self, id: Text) -> Int {
  @urgent.items().count(tube => tube.arrival.id == id)
    + @routine.items().count(tube => tube.arrival.id == id)
}

pub fn Lobby.new() -> Lobby { Lobby {} }

pub fn Lobby.is_full(self) -> Bool { @urgent.size + @routine.size >= capacity }

pub fn Lobby.has(self, id: Str) -> Bool { @ids.has(id) }

pub fn Lobby.add(edit self, take tube: Waiting) {
  proved require not @has(tube.arrival.id)

  @ids.add(tube.arrival.id)
  if tube.arrival.is_urgent { @urgent.push_back(tube) } else { @routine.push_back(tube) }
}

// Makes the routine tube with this id the last of the urgent ones. Returns false if none is
// waiting.
pub fn Lobby.rush(edit self, id: Str) -> Bool {
  for place, tube in @routine {
    if tube.arrival.id == id {
      var rushed = @routine.remove(place)
      rushed.arrival.is_urgent = true
      @urgent.push_back(rushed)
      return true
    }
  }

  false
}

// Returns the tube whose turn is next. If there's no place for it, there's none for the others.
pub fn Lobby.first(self) -> read Waiting? {
  claim (result is none) == @tubes().is_empty()
  claim if result is some(next) and not next.arrival.is_urgent {
    every tube in @tubes() { not tube.arrival.is_urgent }
  }

  @urgent.first() else @routine.first()
}

pub fn Lobby.pop_first(edit self) -> Waiting {
  claim (old self).first() is some(next) and identical(result, next)
  claim every id: Text {
    (old self).count_of(id) == @count_of(id) + if id == result.arrival.id { 1 } else { 0 }
  }

  tube = @urgent.pop_front() else @routine.pop_front() else panic("a tube is waiting")
  @ids.swap_remove(tube.arrival.id)
  tube
}

// Removes every tube, and returns them in the order of their lines.
pub fn Lobby.take_all(edit self) -> List<Waiting> {
  Lobby { urgent, routine, .. } = replace(edit self, Lobby {})
  (urgent.into_list() + routine.into_list()).sorted_by(tube => tube.line)
}
