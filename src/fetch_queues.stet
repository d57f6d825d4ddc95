// The queues of snapshot fetches. They're kept in the database, so any replica can take a job over.
import error
import tasks
import server/db { Tx }
import server/jobs
import server/jobs_sql
import ./store { BookRow }

// A resync has one job, which becomes a retry when its first failure is counted. Each kind has a
// queue and places of its own, so neither can keep the other from starting.
pub type Kind = first | retry

// Its owner and its value are its instrument.
pub type Job = jobs.Job<Text>

data FirstFetches {}
FirstFetches is jobs_sql.Queue<Text> { name = "first_fetches" }

// Older builds left all of their jobs under this name.
data Retries {}
Retries is jobs_sql.Queue<Text> { name = "snapshot_fetches" }

const places_of_a_kind = 8

// The waits after a resync's failures double from the first to the longest.
const first_wait = 1s
const longest_wait = 30s

// These leave plenty of room for the largest snapshot, and to clear the buffer of a long outage.
pub const max_try_time = 10m
pub const max_try_cpu = 1m

pub fn add_first(edit tx: Tx, instrument: Text) {
  claim if succeeds {
    jobs_sql.Queue.add<FirstFetches, Text>(owner: instrument) returned _
  }

  FirstFetches {}.add(edit tx, instrument, instrument)
}

// Swaps a locked book's first fetch for a retry, which is due after the first wait.
pub fn swap_for_retry(edit tx: Tx, row: BookRow) {
  claim jobs_sql.Queue.add<Retries, Text>(owner: row.instrument) returned _
  claim jobs_sql.Queue.remove_for<Retries, Text> never called
  claim before jobs_sql.Queue.remove_for<FirstFetches, Text>(_, _, owner) {
    owner == row.instrument
  }

  FirstFetches {}.remove_for(edit tx, row.instrument)
  Retries {}.add(edit tx, row.instrument, row.instrument, at: Clock.now() + first_wait)
}

// Ends the fetches of a book that's going live, or being removed or replaced. A try that has begun
// soon finds that its job has gone.
pub fn cancel(edit tx: Tx, row: BookRow) {
  claim jobs_sql.Queue.remove_for<FirstFetches, Text>(owner: row.instrument) returned _
  claim jobs_sql.Queue.remove_for<Retries, Text>(owner: row.instrument) returned _
  claim before jobs_sql.Queue.remove_for<FirstFetches, Text>(_, _, owner) {
    owner == row.instrument
  }

  claim before jobs_sql.Queue.remove_for<Retries, Text>(_, _, owner) { owner == row.instrument }

  FirstFetches {}.remove_for(edit tx, row.instrument)
  Retries {}.remove_for(edit tx, row.instrument)
}

// Runs this kind's jobs for as long as the replica does. A job is tried until `try_once` succeeds.
//
// A try saves its own snapshot. A queue's `save` step gets only 30 seconds, which may be too few to
// load a large book and clear the buffer of a long outage.
pub fn run(kind: Kind, try_once: concurrent fn(Job) fails error.Error) {
  options = jobs.Options {
    waits: jobs.doubling(first_wait_in(kind), longest_wait),
    give_up: :not_ever,
    max_concurrent: places_of_a_kind,
    // A book gets no less room for having the name of removed ones whose tries are still going.
    max_concurrent_per_owner: places_of_a_kind,
    // A try sets its own limits, so that it's still there to count the failure when it meets one.
    try_timeout: max_try_time + 1m,
    limits: tasks.Limits { cpu: :total(forever) },
  }

  match kind {
    :first => FirstFetches {}.run_calls(:exact, (_: Text, job: Job) => try_once(job), options)
    :retry => Retries {}.run_calls(:exact, (_: Text, job: Job) => try_once(job), options)
  }
}

// The wait after a job's first failure in this queue.
fn first_wait_in(kind: Kind) -> Duration {
  match kind {
    // A job only stays in this queue if its failure couldn't be counted.
    :first => first_wait
    // That's its resync's second failure, since `swap_for_retry` gave it the wait after the first.
    :retry => first_wait * 2
  }
}
