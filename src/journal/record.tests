// Returns the bytes of a record whose other fields have their defaults, as in an old journal.
pub fn saved(recorded_on: Date, changes: List<Change>, entries: List<Entry> = []) -> List<u8> {
  bytes.encode(Record { recorded_on, changes, entries })
}
