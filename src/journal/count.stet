// The file that says how many records the log has to hold. By itself, a log that has lost its end
// looks like one whose last write a crash cut short.
//
// It's a number and a line break, so that no part of it can pass for the whole.
import io

pub const file_name = "journal.count"

pub type Saved = missing | damaged | records(Size)

pub fn read(folder: Path) -> Saved fails io.Error {
  contents = io.read("{folder}/{file_name}") catch io.Error { reason: :missing, .. } {
    return :missing
  }

  if parse(contents) is some(records) { :records(records) } else { :damaged }
}

fn parse(contents: [u8]) -> Size? {
  digits = try contents.strip_suffix("\n")
  Size.of(try digits.parse_digits(10))
}

// Replaces the count atomically and durably. It gets the owner and permissions of `log_file`, so
// that a job that runs as root doesn't lock the staff out.
pub fn save(folder: Path, records: Size, log_file: Path) fails io.Error {
  draft: Path = "{folder}/{file_name}.new"
  io.remove(draft, durable: false)
  file = io.create_new(draft, replacing: log_file)
  file.add("{records}\n")
  file.close()
  io.rename(draft, "{folder}/{file_name}")
}
