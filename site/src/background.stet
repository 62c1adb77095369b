// Work that's better done off the page's thread.
import worker

// An ordinary computer's worker needs well under a second for any of the page's jobs.
const patience = 2s

// Runs a job in a worker, or gives none, and then the caller has to do it. A worker's script comes
// over the connection, which may fail or never answer.
pub fn try_run<R: Owned + Copy>(job: pure fn() -> R uses nothing) -> R? {
  await race(
    () => await worker.run(job),
    () => {
      await sleep(patience)
      none
    },
  )
}
