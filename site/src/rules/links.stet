// A whole trip as text that fits after the # of an address, which browsers don't send to the host.
import codec
import json
import ./trip { Trip, mend, parse }

pub fn pack(trip: Trip) -> Text { codec.base64_url(json.encode(trip.written())) }

// The page never makes a link that needs mending, so one that does has been damaged.
pub fn unpack(text: Str) -> Trip? {
  bytes = try codec.from_base64(text)
  written = try parse(try bytes.utf8())
  trip = mend(written)
  if trip.written() == written { trip } else { none }
}
