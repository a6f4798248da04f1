// Writes the events to standard output. Once that's lost, the tubes' results go to standard error.
import io
import tasks
import unix { Stderr }
import ./events { Event }

// `loss` is why a write failed. None is tried after that, since it may have left part of a line.
pub type Output { pub readonly loss: io.Error? = none }

pub fn Output.new() -> Output { Output {} }

pub fn Output.print(edit self, happened: [Event]) {
  var text = ""
  for event in happened {
    line = event.line()
    text.add(line)

    // An ejection ends its write, so it's known whether the whole of it got out.
    if event.what.value is :ejected(_) {
      @write(text)
      text.clear()
      if @loss is not none { _ = Stderr.write(line) }  // If this fails too, there's nowhere left.
    }
  }

  @write(text)
}

// A stop mustn't cut this short, or results would be lost.
fn Output.write(edit self, text: Str) {
  if @loss is not none or text.is_empty() { return }
  tasks.uncanceled(forever, () => io.write_stdout(text)) catch e { @loss = e }
}
