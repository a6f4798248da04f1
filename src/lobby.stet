// The tubes that have arrived, and are waiting for a place on the rack.
import ./arrival { Arrival }

// While this many tubes are waiting, no further line arrives.
const capacity = 10_000

// A tube, and the number of the line that announced it.
pub data Waiting { line: Int, arrival: Arrival }

pub type Lobby { tubes: Deque<Waiting> = Deque() }

pub fn Lobby.new() -> Lobby { Lobby {} }

pub fn Lobby.is_full(self) -> Bool { @tubes.size >= capacity }

pub fn Lobby.add(edit self, take tube: Waiting) { @tubes.push_back(tube) }

// Returns the tube whose turn is next.
pub fn Lobby.first(self) -> read Waiting? { @tubes.first() }

pub fn Lobby.pop_first(edit self) -> Waiting { @tubes.pop_front() else panic("a tube is waiting") }

// Removes every tube, and returns them in the order of their lines.
pub fn Lobby.take_all(edit self) -> List<Waiting> { replace(edit @tubes, Deque()).into_list() }
