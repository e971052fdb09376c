import random
import system { FakeDisk }
import rules/changes { Id }
import ./examples { recorded_ids, staged }
import ./journal { create }

with Fs, Disk, FileInfo, FileControl = FakeDisk.new()

// Keeps the journal for `takes`, as a report on a large register does, and returns when it got it.
fn slow_report(takes: Duration) -> MonotonicTime {
  _lock = lock_existing("data", shared: true)
  began = Clock.monotonic()
  _ = tasks.sleep(takes)
  began
}

test "however reports overlap, they run side by side, and a change waits only for earlier ones" (
  seed: u64,
  is_init: Bool,
) {
  set_time_limit(120s)
  create("data")
  var rng = random.new(seed)
  loops = List.filled_by(1 + rng.below(5), _ => (10ms * rng.below(90), 100ms * (5 + rng.below(11))))
  longest = loops.map(((_, takes)) => takes).max() else panic("there's a loop")
  arrival = 1s + 10ms * rng.below(200)
  start = Clock.monotonic()
  (delays, waited) = tasks.all(
    () => tasks.map(loops, ((offset, takes)) => {
      _ = tasks.sleep(offset)
      delay = slow_report(takes) - (start + offset)
      for _ in 0..10 { _ = slow_report(takes) }
      delay
    }),
    () => {
      _ = tasks.sleep(arrival)
      if is_init { create("data") } else { _ = staged(["M1"]).commit() }
      Clock.monotonic() - (start + arrival)
    },
  )

  // A run that waits looks again only every so often.
  slack = 100ms
  expect delays.all(delay => delay <= slack)
  expect waited <= longest + slack
}

test "changes that wait together among reports are all recorded, each after one round at most" {
  create("data")
  ids: List<Id> = ["M1", "M2", "M3"]
  start = Clock.monotonic()
  (_, ends) = tasks.all(
    () => tasks.map_index(3, number => {
      _ = tasks.sleep(300ms * number)
      for _ in 0..10 { _ = slow_report(1s) }
    }),
    () => tasks.map(ids, id => {
      _ = tasks.sleep(700ms)
      batch = staged([id])
      _ = tasks.sleep(1s)
      _ = batch.commit()
      Clock.monotonic()
    }),
  )

  expect recorded_ids().sorted() == ids
  expect ends.all(end => end - start <= 700ms + 2.2s * ids.size)
}
