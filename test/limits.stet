// What the scripts share, to run a shape within limits of time and memory.
import congruence { Groups }
import tasks

pub type Numbered = Groups<Int, Int, Int>

// A shape is stopped if it goes over these, unless it has its own. The slowest takes about two
// seconds and the largest about 500 MB, while a quadratic step would take minutes or hours.
const most_time = 15s
const most_memory = 600 << 20

// A built program doesn't print the values in a panic's message, so these two log what went wrong.
pub fn verify(expectation: Str, is_met: Bool) {
  if is_met { return }
  Log.line("expected that {expectation}")
  panic("an answer was wrong")
}

pub fn timed<E>(
  name: Str,
  run: concurrent fn() fails E,
  memory: Int = most_memory,
  time: Duration = most_time,
) {
  start = Clock.monotonic()
  tasks.isolated(tasks.Limits { cpu: :total(time), memory }, () => {
    run() catch _ { panic("a call was refused") }
  }) catch stop {
    Log.line("stopped {name}")
    fail stop
  }

  Console.print("{name}: {(Clock.monotonic() - start).ms()} ms")
}
