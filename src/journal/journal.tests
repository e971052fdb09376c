import file_details
import io
import system { FakeDisk }
import ./examples { open_and_close, recorded_ids, staged }

with Fs, Disk, FileInfo, FileControl = FakeDisk.new()

test "a folder with no journal isn't an empty register" {
  io.make_folders("data")
  expect read("data") fails :no_register
  expect open_and_close() fails :no_register
}

test "a journal that's read-only, as a backup may be, can still be read" {
  create("data")
  _ = staged(["M1"]).commit()
  for name in io.list_names("data") { file_details.chmod("data/{name}", 0o400) }
  file_details.chmod("data", 0o500)
  expect recorded_ids() == ["M1"]
}

test "nothing is shown from a journal that can't be synced" {
  create("data")
  Fs.syncs_before_failure = 0
  expect read("data") fails :unavailable(_)
}
