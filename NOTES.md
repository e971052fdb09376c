# Notes

## Open questions about the spec
None.

## Rules that must always hold
1. After any crash or power loss the register opens, and is what the changes up to some point made it.
   That includes every change that was acknowledged or that a report has shown. Each command is in it
   whole or not at all, with all of its mandates, dates and held rows.
2. A mandate's lapse date is 36 calendar months after its latest settled collection that hasn't been
   returned, or after signing if it has none, with the day clamped to the end of the month. It can be
   given one `last_collected`, which never changes. That counts as a settled collection, however long
   after signing, unless a returned collection settled on the same day. The order in which the import,
   the settlement and the return are recorded makes no difference.
3. A lapsed or cancelled mandate never accepts a new collection, and never becomes active again.
4. No mandate is marked as lapsed before its lapse date, or while a settlement dated before that date is
   waiting. The nightly run marks all the others, and lists exactly the mandates that it ended.
5. A change that's refused or held changes no mandate, and running a job again records or holds nothing
   twice.
6. Every row of a file that's run with `--hold` is recorded, waiting or dismissed. A held row keeps its
   number and its first reason, and no number is used again.
7. Once a reused id's submission is held, `batch --hold` and `retry` never put its settlement or return
   on the old collection.
8. An auditor sees every change to a mandate, in the order in which it was recorded.
9. A register with one damaged file never passes for an older one. It opens with every acknowledged
   change, or every command refuses it and leaves its files as they are.
10. README.md's backup command leaves a separate copy with every change that was acknowledged before
    it began, or fails. It never spoils an earlier backup, and an interrupted one doesn't block the next.
11. Reports that keep overlapping never keep a change waiting. They run side by side and write nothing.

## Other rules
- Today is the date in the machine's time zone, or in TZ. No change may be dated after it, or before
  the mandate was signed.
- An id is one word of printable ASCII, and its case matters. A mandate's id is never used again. A
  collection's id only has to be unique within its mandate.
- A name, an account or a creditor reference is any one line of text. Accounts aren't checked as IBANs.
- An amount is more than zero, has at most two decimal places, and has no currency.
- A collection is submitted before it's settled or returned, and those can't be dated before that.
  It settles or is returned in full, so those rows of a file have no amount. A return is final.
- The lapse date itself is too late. The last day to submit or settle a collection that keeps the
  mandate alive is the day before.
- A collection may be recorded after the fact, and is judged by its own date, as long as the mandate
  hasn't been marked as lapsed or cancelled.
- A settlement never brings a lapsed mandate back, even if it's dated before the lapse and was only
  reported late. A collection that was under way can still be recorded as settled or returned.
- A settlement that's dated on or after the lapse date marks the mandate as lapsed at once, unless
  its collection has been returned. If an earlier settlement is held, it's refused instead, but any
  other reason to refuse it comes first.
- A returned collection can still be settled, once, with a date before, on or after the return. That's
  in the history, and never changes the status. It moves the lapse date only by showing that the
  `last_collected` was returned.
- When a settled collection is returned, the lapse date goes back to what it would be without that
  collection. That can be in the past. The mandate then takes no collection that's dated from that day
  on, and the next nightly run marks it.
- A return that opens a gap of 36 months in the past doesn't end the mandate. If C1 settles just before
  the lapse date, C2 settles after it, and C1 is then returned, the clock runs from C2. Had the return
  been recorded before C2's settlement, the mandate would have lapsed.
- An amendment is refused if the mandate has ended, or if it's dated before the latest amendment or
  from the lapse date on. One that changes nothing counts as already recorded, and isn't in the
  history. The journal remembers it, so that it can't undo a later one when its job is run again,
  and so that one with an earlier date is refused if it would change a detail that this one named.
- An amendment that's given again for the same day, after another has replaced it, is refused. To
  really go back, give a later date, or also name another detail as it stands, such as `--debtor`.
- A journal in which an earlier version recorded an amendment twice, or let an older one override a
  newer one, is still read as it was written.
- A register from an earlier version gets its count from the first command that could change it,
  even one that records nothing. `history` and `due` write nothing, so a change that they show after
  a crash is counted only by the next such command.
- An active mandate can be cancelled even after its lapse date, or with a date before its latest
  collection. A lapsed one can't be.
- A change counts as already recorded only if its date is the same, apart from an amendment. So give
  `--on` to repeat a command on a later day. A repeat isn't refused because the mandate has ended,
  again apart from an amendment.
- A registration counts as already recorded only while the mandate still has those details. So an
  `import` file that's run again after an amendment is refused as a whole, while one with the amended
  details counts as already recorded.
- A CSV file is taken to be whole, and needs no final line break.
- `batch` takes a file's rows in order of date, and those of one day in the file's order. A file with
  only its header is accepted, and an empty one isn't.
- A refused row that's in a file twice has one number, and is printed and counted twice.
- A row that's already in the register is never held. If it's refused because its date is in the
  future, as after a change of time zone, `batch --hold` counts it as already recorded.
- A dismissed row stays dismissed, and `batch --hold` counts it so, even once staff have recorded the
  same change.
- `another submission has that id` is the reason only for a row that would otherwise be recorded, so
  a repeat is still a repeat. The held submission can have been held for any reason, even before the
  recorded one arrived. One that matches the recorded collection in date and amount holds nothing up.
- `held_on` and `closed_on` are the days on which the commands ran.
- `dismiss` takes an H and digits as a row's number, and anything else is a bad command line. A number
  that's given twice is a repeat the second time.
- Any waiting settlement that's dated before the lapse date holds off the lapse, whatever it was held
  for, even if it can never be recorded. It's compared with the lapse date as that stands now.
- An old mandate needs its `last_collected`, or its past collections, before the next nightly run.
  Past collections need no gap of 36 months from signing, or from that date, or it counts as lapsed.
- A `last_collected` never changes a mandate's status. One that's lapsed or cancelled is given the date
  all the same, even a date after it ended, and its row counts as recorded.
- A `last_collected` that's before a recorded settlement is kept, and counts if that one is returned.
- A collection that an earlier version let in, because of a returned `last_collected`, counts like any
  other. If that version recorded its settlement, the mandate stays active and the clock runs from
  that day. If it settles now, on or after the corrected lapse date, the mandate lapses.
- A refused row of an import gives one reason: that of its registration, or else that its
  `last_collected` is in the future, is before signing, or differs from the mandate's, in that order.
- A column's name has to match exactly, in its case and its spaces. One with no name, as after a
  trailing comma, is unknown to `import`. `batch` ignores the columns that it doesn't know.
- `import` takes a file's rows in order, so a mandate's second row can give it the date.
- `due` looks 90 days ahead unless `--days` says otherwise, and includes mandates that are past their
  lapse date and not yet marked.
