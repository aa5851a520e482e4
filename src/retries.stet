// How long a client keeps trying to reach the server. It goes by time, since an attempt may fail at
// once or take most of a minute.
import backoff { Backoff }
import tasks
import ./link { Disconnected }

const max_outage = 4m  // That's time for the server to restart.

pub unique type Retries { delays: Backoff, failing_since: MonotonicTime? = none }

pub fn Retries.new() -> Retries { Retries { delays: Backoff.new(max_delay: 5s) } }

// Call this when there's progress, so that the next failure begins a new outage.
pub fn Retries.reset(edit self) {
  @delays.reset()
  @failing_since = none
}

// Waits until it's time for another attempt, or passes the failure on if it's time to give up.
pub fn Retries.wait_or_fail(edit self, failure: Disconnected) fails Disconnected {
  now = Clock.monotonic()
  if @failing_since is some(since) {
    if now - since >= max_outage { fail failure }
  } else {
    Log.line("{failure}, so trying again")
    @failing_since = now
  }

  if tasks.sleep(@delays.next_delay()) is not :woke { fail failure }
}
