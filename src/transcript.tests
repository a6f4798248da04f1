// Checks what the whole program printed against the lines that it was sent, and then audits it.
import json
import ./arrival { Arrival }
import ./audit { check_run }
import ./events { Event }
import ./setup { Setup }

// `junk` is a line that's neither blank nor a tube.
pub type Content = tube(Arrival) | junk(Text) | blank

// A line of input, and the second in which it was sent.
pub data Sent { content: Content, at: Int = 0 }

pub fn Sent.text(self) -> Text {
  match @content {
    :tube(arrival) => "{json.encode(arrival)}\n"
    :junk(text) => "{text}\n"
    :blank => " \n"
  }
}

// Each line that isn't blank has to be answered once, in its turn and as soon as it can be.
// `stopped_at` is the second in which a signal came, if one did. Returns how many were rejected.
pub fn check_output(setup: Setup, lines: [Sent], stdout: Str, stopped_at: Int? = none) -> Int {
  events = stdout.lines().map(line => json.decode_strict<Event>(line))
  var unanswered = List.filled_by(lines.size, index => index)
  unanswered.retain(index => lines[index].content is not :blank)
  var loaded = List<Arrival>(), aboard = Set<Text>(), rejected_lines = 0
  var answered_at = 0, has_room_since = 0, stopping_at: Int? = none
  for event in events {
    what = event.what.value
    if what is :ejected(ejected) {
      if aboard.size == setup.rack_positions { has_room_since = event.at }
      aboard.swap_remove(ejected.tube)
    } else if what is :stopping {
      expect stopping_at is none
      stopping_at = event.at
    } else if what is :read(_) {
      expect event.at > answered_at  // A reading may free a place or an id, so it wins a tie.
    }

    if what is not :loaded(_) | :rejected(_) { continue }
    index = unanswered.remove(0)
    line = lines[index]
    arrival: Arrival? = if line.content is :tube(tube) { tube } else { none }
    due = stopping_at else match arrival {
      some(tube) => max(max(answered_at, line.at), max(tube.at, has_room_since))
      none => max(answered_at, line.at)
    }

    expect event.at == due
    answered_at = event.at
    if what is :rejected(rejected) {
      rejected_lines += 1
      expect rejected.line == index + 1 and rejected.tube == arrival?.id
      expect (rejected.reason == "the feeder was stopped") == (stopping_at is not none)
      if stopping_at is none and arrival is some(tube) {
        expect aboard.has(tube.id) and rejected.reason == "a tube with this id is still on the rack"
      }
    } else {
      tube = arrival else panic("a line that isn't a tube was loaded")
      expect stopping_at is none
      aboard.add(tube.id)
      loaded.push(tube)
    }
  }

  expect unanswered.is_empty() and stopping_at == stopped_at
  check_run(setup, loaded, events)
  rejected_lines
}
