// A whole trip as text that fits after the # of an address, which browsers don't send to the host.
import codec
import json
import ./trip { Trip }

// Typing can't come near this total, but a link that was made by hand could overflow the search.
const most_cents = 50_000_000_000_000

pub fn pack(trip: Trip) -> Text { codec.base64_url(json.encode(trip)) }

pub fn unpack(text: Str) -> Trip? {
  bytes = try codec.from_base64(text)
  trip = try json.try_decode<Trip>(try bytes.utf8())
  var room: Int = most_cents
  for arrow in trip.arrows() + trip.paid {
    if arrow.cents > room { return none }
    room -= arrow.cents
  }

  trip
}
