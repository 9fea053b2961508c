// Why a request is refused.
pub type Refusal =
  | syntax  // It has too many words or too few, or they're out of order.
  | square
  | beacon  // No such beacon is listed.
  | band    // It isn't a band, or isn't the one that the beacon sends on.
  | time
  | future  // Its time is too far ahead of the clock.
  | old     // It may be a duplicate of a report that has been forgotten.
  | signal
  | pad   // A query has to be padded to a whole datagram, to make room for its reply.
  | busy  // The sender has used up its quota for now.
  | down  // The store failed. It's safe to send the request again.

pub fn Refusal.reply(self) -> Text { "ERR {@name}\n" }
