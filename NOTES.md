# Notes

## Open questions about the spec
None.

## Rules that must always hold
1. After any crash or power loss the register opens, and is what the changes up to some point made it.
   That includes every change that was acknowledged or that a report has shown. Each command is in it
   whole or not at all, with all of its mandates, dates and held rows.
2. A mandate's lapse date is 36 calendar months after its latest settled collection that hasn't been
   returned, or after signing if it has none, with the day clamped to the end of the month. It can be
   given one `last_collected`, which never changes. That counts as a settled collection, however long
   after signing, unless a returned collection settled on the same day. The order in which the import,
   the settlement and the return are recorded makes no difference.
3. A lapsed or cancelled mandate never accepts a new collection, and never becomes active again.
4. No mandate is marked as lapsed before its lapse date, or while a settlement dated before that date is
   waiting. The nightly run marks all the others, and lists exactly the mandates that it ended.
5. A change that's refused or held changes no mandate, and running a job again records or holds nothing
   twice.
6. Every row of a file that's run with `--hold` is recorded, waiting or dismissed. A held row keeps its
   number and its first reason, and no number is used again.
7. Once a reused id's submission is held, `batch --hold` and `retry` never put its settlement or return
   on the old collection.
8. An auditor sees every change to a mandate, in the order in which it was recorded.
9. A register with one damaged file never passes for an older one. It opens with every acknowledged
   change, or every command refuses it and leaves its files as they are.
10. README.md's backup command leaves a separate copy with every change that was acknowledged before
    it began, or fails. It never spoils an earlier backup, and an interrupted one doesn't block the next.
11. Reports that keep overlapping never keep a change waiting. They run side by side and write nothing.

## Other rules
### What's typed in
- Today is the date in the machine's time zone, or in TZ. No change may be dated after it, or before
  the mandate was signed.
- An id is one word of printable ASCII, and its case matters. A mandate's id is never used again. A
  collection's id only has to be unique within its mandate.
- A name, an account or a creditor reference is any one line of text. Accounts aren't checked as IBANs.
- An amount is more than zero, has at most two decimal places, and has no currency.

### Collections and lapses
- A collection is submitted first, and its settlement and return can't be dated before that. Each comes
  once, for the full amount, and in either order, even after the mandate has ended. A settlement
  that's reported after the mandate was marked doesn't save it, even if it's dated in time.
- The lapse date itself is too late to submit or settle a collection that keeps the mandate alive. A
  collection may be recorded after the fact, and is judged by its own date, unless the mandate has been
  marked as lapsed or cancelled by then.
- A settlement from the lapse date on marks the mandate as lapsed at once, unless its collection has
  been returned. `batch` and `retry` list it in the order of their rows, with the lapse date that it had
  just before. If that output is lost, only `history` shows it.
- A return can move the lapse date into the past, and the next nightly run then marks the mandate. But
  one that only opens a gap of 36 months before a later settlement doesn't end it.
- An active mandate can be cancelled even after its lapse date, or with a date before its latest
  collection. A lapsed one can't be.
- `due` looks 90 days ahead unless `--days` says otherwise, and includes mandates that are past their
  lapse date and not yet marked.

### Amendments and repeats
- An amendment is refused if the mandate has ended, or if it's dated before the latest amendment or
  from the lapse date on.
- One that changes nothing counts as already recorded, and isn't in the history. The journal remembers
  it, so an amendment with an earlier date is refused if it would change a detail that this one named.
- One that's given again for the same day, after another has replaced it, is refused. To really go back,
  give a later date, or also name another detail as it stands, such as `--debtor`.
- Any other change counts as already recorded only if its date is the same, and then even if the mandate
  has ended. A registration also has to have the details as they now stand, so an `import` file that's
  run again after an amendment is refused.

### CSV files
- A file with only its header is accepted, and an empty one isn't. It needs no final line break.
- A column's name has to match exactly, in its case and its spaces. Unknown columns are ignored, except
  that `import` exits with 2 if it finds one and no `last_collected`. A column with no name is unknown.
- `import` takes its rows in the file's order. `batch` takes them by date, and then in the file's order.
  Only a submission's row has an amount.
- An import's row counts as `recorded` if it registers a mandate or gives it a `last_collected`. An empty
  cell changes nothing.
- A refused row of an import gives one reason: that of its registration, or else that its
  `last_collected` is in the future, is before signing, or differs from the mandate's, in that order.

### Old mandates
- A `last_collected` never changes a mandate's status. One that has ended is given the date all the same,
  even a date after it ended. `history` shows it as `last collected, as imported`.
- A `last_collected` that's before a recorded settlement is kept, and counts if that one is returned.
- Only its day is compared with a returned collection's settlement. So it still counts if that settlement
  is a day off or isn't recorded, and stops counting for another collection of the same day.
- An old mandate can be taken on by recording its past collections, if they leave no gap of 36 months
  from its signing or its `last_collected`.

### Held rows
- `batch --hold` exits with 0 even if it holds rows, and a malformed file holds nothing. A refused row
  that's in a file twice has one number, and is printed and counted twice.
- A row that's already in the register is never held, even if its date is now in the future, as after a
  change of time zone. It counts as already recorded.
- `retry` tries each waiting row once: by date, a day's submissions first, and then by number.
- `dismiss` closes all of its rows or none. It takes an H and digits as a row's number, and anything else
  is a bad command line. A number that's given twice is a repeat the second time.
- `batch --hold` passes over a dismissed row for good, and counts it as dismissed. Staff can still record
  that change without `--hold`.
- `held` gives the reason for which a row was first held. `held_on` and `closed_on` are the days on which
  the commands ran.
- Any waiting settlement that's dated before the lapse date, as that now stands, holds off the lapse, even
  if it can never be recorded. The date doesn't move, so the mandate takes no collection from then on, and
  a settlement that would end it is refused.
- `an earlier settlement is held` and `another submission has that id` are given only to a change that
  would otherwise be recorded, and in that order. So a repeat is still a repeat.
- A submission that was held for any reason, even before the recorded one arrived, counts as reusing its
  id, unless it matches the recorded collection in date and amount. `batch` without `--hold` doesn't check.
- A row that's taken before the second submission goes on the old collection for good. That's one in an
  earlier file, or one of the same day that's higher up in the same file.

### The register's folder
- The journal's files can be read only by the user who ran `init`.
- A copy with no journal.count is refused, unless its log was also cut before its first counted change. A
  change that a report shows after a crash is counted only by the next command that could change anything.
- A report is `history`, `due` or `held`. Any other command is a change, and has the register to itself.
  It waits for the reports that are already running, and later ones wait for it.
- Changes that wait together go in no fixed order, and a round of reports can go between two of them. So
  under a constant stream of changes, no run's wait has a bound.
- A run that's paused while it has the register, or is next in line, keeps the others waiting. Backups
  don't wait in line, so those that keep overlapping can keep a change waiting too.
- Running `mandates` on a register while you hold its lock with `flock` can wait forever, even for a report.
