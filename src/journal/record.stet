// What one command adds to the log. The names and defaults of the fields are the format on disk.
import bytes { Bytes }
import time { Date }
import rules/changes { Change }
import rules/old_journals { Rules, current_rules }
import rules/register { Entry }

// A record is a list of steps. It's stored as two lists, which no other module sees.
internal type Record {
  internal readonly recorded_on: Date,
  // The steps before the first that isn't a change. That's usually all of them, and a plain change
  // takes less room than an entry.
  changes: List<Change>,
  // The folder had a count when this was appended. Earlier versions kept none.
  internal readonly needs_count: Bool = false,
  // The rest of the steps.
  entries: List<Entry> = [],
  // Those that accepted its changes, and so those that replay them. Earlier versions left this out.
  internal readonly rules: Rules = :original,
}

pub Record is Bytes { is_saved = true }

claim every record: Record { bytes.try_decode<Record>(bytes.encode(record)) == record }

internal spec fn Record.steps(self) -> [Entry] {
  @changes.map(change => Entry.change(change)) + @entries
}

internal fn Record.new(today: Date) -> Record {
  Record { recorded_on: today, changes: [], needs_count: true, rules: current_rules }
}

internal fn Record.size(self) -> Int {
  claim result == @steps().size

  @changes.size + @entries.size
}

internal fn Record.is_empty(self) -> Bool {
  claim result == (@steps().size == 0)

  @size() == 0
}

internal fn Record.step(self, at: Int) -> Entry {
  require 0 <= at < @size()
  claim result == @steps()[at]

  if at < @changes.size { :change(@changes[at]) } else { @entries[at - @changes.size] }
}

internal fn Record.add(edit self, take step: Entry) {
  claim @steps() == (old self).steps() + [old step]

  match take step {
    :change(change) if @entries.is_empty() => @changes.push(change)
    other => @entries.push(other)
  }
}
