// The ways in which the journal can fail.
import error

pub type Failure =
  | no_register
  | damaged(reason: Text)          // No file was changed.
  | unavailable(reason: Text)      // Nothing was recorded.
  | outcome_unknown(reason: Text)  // The batch may be in the journal, or may not.

internal fn unavailable(cause: error.Error) -> Failure { :unavailable(cause.operator_message()) }
