// Waits for a worker, whose script comes over the network, and tells when that's taking too long.
import runs { Gate }
import worker

// What a worker is wanted for. Both may be waiting at once.
pub type Errand = outlook | search

// README.md gives the page three seconds to say that it needs the network. They have to cover this
// and lookout.stet's pause after a shaving.
const longest_quiet_wait = 1.5s

// Chromium holds a second request behind the first for 20 seconds, and a slow network may yet
// answer, so a request is dropped only long after its errand has stalled.
const longest_request: Duration = longest_quiet_wait + 25s

const pause_between_requests = 2s

var stalled = Set<Errand>()

pub fn needs_network(errand: Errand) -> Bool { @stalled.has(errand) }

// Returns once a worker is free. Its errand is stalled from when a request fails or is slow, until
// this returns or is stopped.
pub fn wait_for_worker(errand: Errand) {
  on_exit(() => _ = @stalled.swap_remove(errand))
  failure = Gate()
  await race(() => await watch_for_stall(errand, failure), () => await ask_until_answered(failure))
}

fn ask_until_answered(failure: Gate) {
  while not await is_request_answered() {
    failure.open()
    await sleep(pause_between_requests)
  }
}

// A request that hangs would look just like a long course, so this asks for something that takes no
// time.
fn is_request_answered() -> Bool {
  await race(
    () => await worker.run(() => true) else false,
    () => {
      await sleep(longest_request)
      false
    },
  )
}

// This never returns, so that only an answer ends the wait.
fn watch_for_stall(errand: Errand, failure: Gate) {
  await race(() => await failure.wait(), () => await sleep(longest_quiet_wait))
  @stalled.add(errand)
  await sleep(forever)
}
