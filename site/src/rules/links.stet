// A whole trip as text that fits after the # of an address, which browsers don't send to the host.
import codec
import json
import ./trip { Trip, Written, mend }

// Typing can't come near this total, but a link that was made by hand could overflow the search.
const most_cents = 50_000_000_000_000

pub fn pack(trip: Trip) -> Text { codec.base64_url(json.encode(trip)) }

// The page never makes a link that needs mending, so one that does has been damaged.
pub fn unpack(text: Str) -> Trip? {
  bytes = try codec.from_base64(text)
  written = try json.try_decode<Written>(try bytes.utf8())
  trip = try mend(written)
  if trip.written() != written { return none }
  var room: Int = most_cents
  for arrow in trip.arrows() + trip.paid {
    if arrow.cents > room { return none }
    room -= arrow.cents
  }

  trip
}
