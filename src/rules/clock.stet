// The day from which a mandate's dormancy clock runs.
pub module

import time { Date }
import ./changes { Id }
import ./collection { Collection }
import ./dormancy { EventDate }

// Returns the day of the latest settlement that wasn't returned, or of signing if there's none. An
// imported last collection is such a settlement, unless one that settled on its day was returned.
internal fn latest_activity(
  signed_on: EventDate,
  imported: EventDate?,
  collections: Map<Id, Collection>,
) -> EventDate {
  proved require signed_on <= (imported else signed_on)
  claim is_latest_activity(result, start(signed_on, imported, collections), collections)

  latest = latest_settlement(signed_on, collections)
  if imported is some(on) and on > latest and not has_return_for(collections, on) {
    on
  } else {
    latest
  }
}

fn latest_settlement(earliest: EventDate, collections: Map<Id, Collection>) -> EventDate {
  claim is_latest_activity(result, earliest, collections)

  var latest = earliest
  for _, collection in collections {
    if collection.returned_on is none and collection.settled_on is some(on) and on > latest {
      latest = on
    }
  }

  latest
}

fn has_return_for(collections: Map<Id, Collection>, settled_on: EventDate) -> Bool {
  claim result == was_returned(collections, settled_on)

  collections.any((_, other) => other.returned_on is not none and other.settled_on == settled_on)
}

// Saves a visit to every collection, when the clock ran from `since` and just this one has changed.
// Returns what `latest_activity` would, or none if a return takes back the very day `since`.
internal fn shortcut(since: EventDate, changed: Collection) -> EventDate? {
  on = changed.settled_on else return since
  if changed.returned_on is none {
    if on > since { on } else { since }
  } else {
    if on == since { none } else { since }
  }
}

// A collection that settled on this day has been returned.
pub spec fn was_returned(collections: Map<Id, Collection>, settled_on: EventDate) -> Bool {
  opaque
  any _, collection in collections {
    collection.settled_on == settled_on and collection.returned_on is not none
  }
}

internal spec fn start(
  signed_on: EventDate,
  imported: EventDate?,
  collections: Map<Id, Collection>,
) -> EventDate {
  if imported is some(on) and not was_returned(collections, on) { on } else { signed_on }
}

internal spec fn is_latest_activity(
  date: Date,
  earliest: Date,
  collections: Map<Id, Collection>,
) -> Bool {
  opaque
  earliest <= date
    and (every _, collection in collections {
      if collection.returned_on is none and collection.settled_on is some(on) { on <= date }
    })
    and (date == earliest or any _, collection in collections {
      collection.returned_on is none and collection.settled_on == date
    })
}
