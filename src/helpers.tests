import ./log
import ./replay { Replay }
import ./run { Run }

// Replays a log whose lines are separated by semicolons or line breaks.
pub fn replayed(text: Str) -> Run {
  var state = Replay.new()
  for index, line in text.replace(";", "\n").lines() {
    if log.parse(line) is some(entry) { state.apply(entry, index + 1) }
  }

  state.finish()
}
