import system { FakeDisk }
import ./examples { open_and_close, recorded_ids, registration, staged, submission, today }
import ./journal { create, history, read }

with Fs, Disk, FileInfo, FileControl = FakeDisk.new()

test "a committed batch is replayed, and an abandoned one leaves no trace" {
  create("data")
  _ = staged(["M1", "M2"]).commit()
  staged(["M3"]).abandon()
  committed = staged(["M1", "M4"]).commit()
  expect recorded_ids() == ["M1", "M2", "M4"]
  expect committed.mandates.keys() == recorded_ids()
}

test "a batch begins from the register that the journal replays to" {
  create("data")
  _ = staged(["M1"]).commit()
  var replayed = read("data")
  batch = staged(["M1", "M2"])
  is_replayed = replays_to_draft(batch, edit replayed)
  committed = batch.commit()
  expect is_replayed and replayed == committed and read("data") == committed
}

test "held rows are replayed in their place among the changes, and aren't in the history" {
  create("data")
  var batch = staged([])
  numbers = [
    batch.hold(submission("M1"), :unknown_mandate),
    batch.hold(submission("M2"), :unknown_mandate),
    batch.hold(submission("M2"), :in_future),
  ]
  for change in [registration("M1"), registration("M2"), submission("M1")] {
    _ = batch.stage(change) catch _ { panic("the rules allow it") }
  }

  once_recorded = batch.hold(submission("M1"), :in_future)
  committed = batch.commit()
  expect numbers == [1, 2, 2] and once_recorded is none
  expect read("data") == committed
  expect committed.held.rows.map((_, row) => row.state) == [:recorded(today), :waiting]
  expect (history("data", "M1").size, history("data", "M2").size) == (2, 1)
}

test "a full disk records nothing" {
  create("data")
  _ = staged(["M1"]).commit()
  batch = staged(["M2"])
  Fs.free_bytes = 0
  expect batch.commit() fails :unavailable(_)
  expect recorded_ids() == ["M1"]
}

test "a record that isn't durable can't be taken for recorded while there's no room to recover it" {
  create("data")
  _ = staged(["M1"]).commit()
  batch = staged(["M2"])
  Fs.syncs_before_failure = 0
  expect batch.commit() fails :outcome_unknown(_)
  Fs.syncs_before_failure = none

  Fs.free_bytes = 0
  expect open_and_close() fails :unavailable("there's no room on the disk to recover it")
  expect create("data") fails :unavailable("there's no room on the disk to recover it")

  Fs.free_bytes = 1_000_000_000
  _ = staged(["M2"]).commit()
  Disk.restart(each(0..10))
  expect recorded_ids() == ["M1", "M2"]
}
