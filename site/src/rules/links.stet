// A whole trip as text that fits after the # of an address, which browsers don't send to the host.
import bytes
import codec
import ./seal
import ./trip { Trip, Written, mend, parse }

pub fn pack(trip: Trip) -> Text { seal.sealed(encode(trip)) }

fn encode(trip: Trip) -> Text {
  claim not result.has('.')

  codec.base64_url(bytes.encode(trip.written()))
}

// The page never makes a link that needs mending, so one that does has been damaged.
pub fn unpack(text: Str) -> Trip? {
  written = try decode(try codec.from_base64(try seal.opened(text)))
  trip = mend(written)
  if trip.written() == written { trip } else { none }
}

// Links used to hold JSON, which made them too long for a chat. The first byte tells the two apart.
// In the binary format a trip is a record, which begins with a byte from 128 to 159. JSON is UTF-8,
// which never begins with one of those. So an old link can only be read as JSON.
fn decode(packed: [u8]) -> Written? {
  written = bytes.try_decode<Written>(packed) else return parse(try packed.utf8())
  if written.is_within_limit() { written } else { none }
}

// A link with one slip in it is refused, or opens just as the link that was sent does.
pub proof fn a_slip_opens_no_other_trip(trip: Trip, text: Str, at: Int, removed: Int, put: [u8]) {
  claim if pack(trip) returns link and seal.differs_in_one_spot(link, text, at, removed, put) {
    if unpack(text) returns some(got) and unpack(link) returns sent { sent == got }
  }

  if encode(trip) returns body {
    seal.an_intact_text_opens(body)
    seal.a_slip_is_noticed(body, text, at, removed, put)
  }
}
