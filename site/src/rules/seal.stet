// Puts a text's size and checksum in front of it, so that a slip in copying it can be noticed.
import codec
import crc

// The size shows a character that's dropped or added, and the checksum one that's changed or moved.
// There are two dots, so that no one slip can make it look like a text that was never sealed.
pub fn sealed(body: Str) -> Text {
  "{body.size}.{codec.hex(crc.crc32(0, body).be_bytes())}.{body}"
}

// Gives none if the seal doesn't fit. A text with no dot was never sealed, and is given as it is.
pub fn opened(text: Str) -> Str? {
  (_, some(body)) = text.cut_last('.') else return text
  if sealed(body) == text { body } else { none }
}
