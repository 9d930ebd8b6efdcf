// Waits for locks in a way that a crowd can afford.
import io
import tasks

const longest_delay = 250
const long_wait = 10s

// Tries a lock until it's free. The delays grow with the wait, so that a short one ends promptly,
// and a crowd that's kept waiting leaves the processor to whoever holds the lock.
pub fn wait_for<R: Owned>(try_lock: fn() -> R fails io.Error) -> R {
  start = Clock.monotonic()
  var has_warned = false
  loop {
    return try_lock() catch failure {
      if failure.reason is not :busy { fail failure }

      waited = Clock.monotonic() - start
      if waited >= long_wait and not has_warned {
        Log.line("pace: still waiting for a lock: {failure}")
        has_warned = true
      }

      delay = 1 + Random.below(min(waited.ms() / 4, longest_delay))
      if tasks.sleep(Duration.from_ms(delay)) is not :woke { fail failure }
      continue
    }
  }
}
