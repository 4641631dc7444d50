// Runs the timed jobs of the scripts in this folder. A job asks large layers questions whose
// answers are known, and its time includes making its shapes and layers.
import relate { InvalidShape }

pub data Jobs { time_limit: Duration }

// `stet test --scripts` doesn't optimize, so its limit only catches a job that has gone quadratic.
pub const unoptimized = Jobs { time_limit: 60s }

// slow/timed_layers.stet holds every job to this.
pub const optimized = Jobs { time_limit: 10s }

// Most jobs have this many small shapes, and `numbers` lists theirs.
pub const count = 100_000

pub fn numbers() -> List<Int> { List.filled_by(count, i => i) }

pub data WrongAnswer { job: Text }
pub data TooSlow { job: Text, took: Duration }

// Prints how long the job took, and fails if it was wrong or too slow.
pub fn Jobs.check_job(self, job: Str, is_right: fn() -> Bool fails InvalidShape) {
  started = Clock.monotonic()
  if not is_right() { fail WrongAnswer { job } }
  took = Clock.monotonic() - started
  Console.print("{job}: {took}")
  if took > @time_limit { fail TooSlow { job, took } }
}
