// What the scripts share, to run a shape within limits of time and memory.
import congruence { Groups }
import tasks

pub type Numbered = Groups<Int, Int, Int>

// A shape is stopped if it goes over these, unless it has its own. The slowest takes about two
// seconds and the largest about 500 MB, while a quadratic step would take minutes or hours.
const most_time = 15s
const most_memory = 600 << 20

pub fn verify(is_right: Bool) {
  if not is_right { panic("a wrong answer") }
}

pub fn timed<E>(
  name: Str,
  run: concurrent fn() fails E,
  memory: Int = most_memory,
  time: Duration = most_time,
) {
  start = Clock.monotonic()
  tasks.isolated(tasks.Limits { cpu: :total(time), memory }, () => {
    run() catch _ { panic("a call was refused") }
  })

  Console.print("{name}: {(Clock.monotonic() - start).ms()} ms")
}
