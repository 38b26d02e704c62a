// Does slow work in a worker, so that the page stays responsive, but never depends on having one.
import worker

// A verdict is due within three seconds, and the page may need the rest of them to work it out.
const time_to_start = 1s

var has_worker = false

// Only the worker's start is timed, so that work which is merely slow stays off the page.
pub fn run<R: Owned + Copy>(work: pure fn() -> R uses nothing) -> R {
  wake_worker()
  await race(() => await until not wake_worker.running, () => await sleep(time_to_start))
  if not @has_worker { return work() }
  await worker.run(work) else work()
}

// A new worker has to fetch its script, which may fail or get no answer. This goes on after its
// caller has given up, so a script that comes late still serves the next one.
action wake_worker() {
  skip if running

  @has_worker = false
  @has_worker = await worker.run(() => true) else false
}
