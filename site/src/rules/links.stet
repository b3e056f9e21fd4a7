// A whole trip as text that fits after the # of an address, which browsers don't send to the host.
import bytes
import codec
import ./seal
import ./trip { Trip, Written, mend, parse }

pub fn pack(trip: Trip) -> Text { seal.sealed(codec.base64_url(bytes.encode(trip.written()))) }

// The page never makes a link that needs mending, so one that does has been damaged.
pub fn unpack(text: Str) -> Trip? {
  written = try decode(try codec.from_base64(try seal.opened(text)))
  trip = mend(written)
  if trip.written() == written { trip } else { none }
}

// Links used to hold JSON, which made them too long for a chat. No record's bytes begin as it does.
fn decode(packed: [u8]) -> Written? {
  written = bytes.try_decode<Written>(packed) else return parse(try packed.utf8())
  if written.is_within_limit() { written } else { none }
}
