// Tells the teacher that a slow deal isn't stuck.
import ./messages

const quiet_time = 2s

pub type Notice { due: MonotonicTime, is_printed: Bool = false }

pub fn Notice.new() -> Notice { Notice { due: Clock.monotonic() + quiet_time } }

pub fn Notice.print_if_due(edit self) {
  if @is_printed or Clock.monotonic() < @due { return }
  messages.say("still dealing, which may take a minute or two")
  @is_printed = true
}
