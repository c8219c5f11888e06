import ./drawn_recordings { DrawnRecording }
import ./plan { CommandLine, ReadySignal }

test "a recording reads back, whatever its commands" (
  drawn: DrawnRecording,
  command: CommandLine,
  ready: ReadySignal,
  reset: CommandLine?,
) {
  var recorded = drawn.recording()
  recorded.list.services[0].command = command
  recorded.list.services[0].ready = ready
  recorded.list.reset = reset
  expect parse(recorded.encode()) == recorded
}
