// Puts a text's size and checksum in front of it, so that a slip in copying it can be noticed.
import codec
import crc { Crc, crc32_of }

part proofs/seal

// The size shows a character that's dropped or added, and the checksum one that's changed or moved.
// There are two dots, so that no one slip can make it look like a text that was never sealed.
pub fn sealed(body: Str) -> Text {
  claim result.bytes == header(body) + body.bytes

  "{body.size}.{codec.hex(crc.crc32(0, body).be_bytes())}.{body}"
}

// Gives none if the seal doesn't fit. A text with no dot was never sealed, and is given as it is.
pub fn opened(text: Str) -> Str? {
  claim if not text.has('.') { result == text }

  (_, some(body)) = text.cut_last('.') else return text
  if sealed(body) == text { body } else { none }
}

// A character that's changed, dropped or added, or two that are swapped, are all cases of this.
pub spec fn differs_in_one_spot(sent: [u8], got: [u8], at: Int, removed: Int, put: [u8]) -> Bool {
  0 <= at
    and 0 <= removed <= 2
    and at + removed <= sent.size
    and got == sent[..at] + put + sent[at + removed..]
}

pub proof fn an_intact_text_opens(body: Str) {
  require not body.has('.')
  claim if sealed(body) returns sent and opened(sent) returns found { found == body }
}

pub proof fn a_slip_is_noticed(body: Str, text: Str, at: Int, removed: Int, put: [u8]) {
  require not body.has('.')
  claim if sealed(body) returns sent and differs_in_one_spot(sent, text, at, removed, put) {
    if opened(text) returns some(other) { other == body }
  }

  if differs_in_one_spot(header(body) + body.bytes, text, at, removed, put) {
    keeps_a_dot(body, text, at, removed, put)
    if opened(text) returns some(other) { same_body(body, other, at, removed, put) }
  }
}
