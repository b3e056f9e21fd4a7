// Why a seal shows any one slip.
part of seal

const polynomial: u32 = 0xedb8_8320

spec fn checksum(body: [u8]) -> [u8] { codec.hex_of(crc32_of(0, body).be_bytes()) }

spec fn header(body: [u8]) -> [u8] { signed_decimal(body.size) + "." + checksum(body) + "." }

proof fn has_two_dots(body: [u8]) {
  (text, digits) = (header(body) + body, signed_decimal(body.size).size)
  claim header(body).size == digits + 10
  claim text[digits] == '.' and text[digits + 9] == '.'
  claim text[..digits] == signed_decimal(body.size)
    and text[digits + 1..digits + 9] == checksum(body)
  claim every place in 0..digits { text[place] != '.' }
}

proof fn keeps_a_dot(body: [u8], text: [u8], at: Int, removed: Int, put: [u8]) {
  require differs_in_one_spot(header(body) + body, text, at, removed, put)
  claim text.has('.')

  has_two_dots(body)
}

proof fn same_body(body: [u8], other: [u8], at: Int, removed: Int, put: [u8]) {
  require not body.has('.') and not other.has('.')
  require differs_in_one_spot(header(body) + body, header(other) + other, at, removed, put)
  claim other == body

  has_two_dots(body)
  has_two_dots(other)
  (sent, got) = (header(body) + body, header(other) + other)
  (start, digits) = (header(body).size, signed_decimal(body.size).size)
  if at + removed < start {
    // The last dot and all that follows it are as they were.
    prove got[got.size - body.size - 1] == '.' and got[got.size - body.size..] == body
  } else {
    // The size is as it was, so nothing was dropped or added.
    prove got[..digits + 1] == sent[..digits + 1]
    prove signed_decimal(other.size).size == digits
    prove other.size == body.size and put.size == removed

    // So a slip in the body changed two bytes at most, and left the checksum alone.
    if removed > 0 and at + removed > start {
      prove checksum(other) == checksum(body)
      codec.hex_round_trip(crc32_of(0, body).be_bytes())
      codec.hex_round_trip(crc32_of(0, other).be_bytes())
      (from, to) = (max(at - start, 0), at + removed - start)
      checksum_shows_two_bytes(body, other, from, to)
    }
  }
}

proof fn checksum_shows_two_bytes(a: [u8], b: [u8], from: Int, to: Int) {
  require 0 <= from < to <= min(from + 2, a.size) and a.size == b.size
  require a[..from] == b[..from] and a[to..] == b[to..] and crc32_of(0, a) == crc32_of(0, b)
  claim a == b

  same_start(a, b, from)
  differences_last(a, b, to, a.size)
  start = register(a, from)
  if to == from + 1 {
    shifts_lose_nothing(start ^ u32(a[from]), start ^ u32(b[from]), 8)
  } else {
    (x, y) = (register(a, from + 1), register(b, from + 1))
    shifts_lose_nothing(x ^ u32(a[from + 1]), y ^ u32(b[from + 1]), 8)
    pair_shows(start, a[from], a[from + 1], b[from], b[from + 1])
  }

  prove a[from] == b[from] and a[to - 1] == b[to - 1]
}

spec fn register(data: [u8], count: Int) -> u32 {
  require count <= data.size

  Crc.register_after(0xffff_ffff, polynomial, data, count)
}

proof fn same_start(a: [u8], b: [u8], count: Int) {
  require 0 <= count <= a.size == b.size and a[..count] == b[..count]
  claim register(a, count) == register(b, count)

  if count > 0 { same_start(a, b, count - 1) }
}

proof fn differences_last(a: [u8], b: [u8], from: Int, to: Int) {
  require 0 <= from <= to <= a.size == b.size and a[from..] == b[from..]
  claim if register(a, to) == register(b, to) { register(a, from) == register(b, from) }

  if to > from {
    differences_last(a, b, from, to - 1)
    byte = u32(a[to - 1])
    shifts_lose_nothing(register(a, to - 1) ^ byte, register(b, to - 1) ^ byte, 8)
  }
}

proof fn shifts_lose_nothing(a: u32, b: u32, count: Int) {
  claim if Crc.shift_bits(a, polynomial, count) == Crc.shift_bits(b, polynomial, count) { a == b }

  if count > 0 {
    shifts_lose_nothing(a, b, count - 1)
    one_shift_loses_nothing(
      Crc.shift_bits(a, polynomial, count - 1),
      Crc.shift_bits(b, polynomial, count - 1),
    )
  }
}

proof fn one_shift_loses_nothing(a: u32, b: u32) {
  claim if Crc.shift_one_bit(a, polynomial) == Crc.shift_one_bit(b, polynomial) { a == b } by bits
}

// A change in one byte spreads further than the next byte could undo.
proof fn pair_shows(start: u32, a: u8, next_a: u8, b: u8, next_b: u8) {
  require Crc.shift_bits(start ^ u32(a), polynomial, 8) ^ u32(next_a)
    == Crc.shift_bits(start ^ u32(b), polynomial, 8) ^ u32(next_b)
  claim a == b and next_a == next_b

  crc.shift_bits_xor(start, u32(a), polynomial, 8)
  crc.shift_bits_xor(start, u32(b), polynomial, 8)
  crc.shift_bits_xor(u32(a), u32(b), polynomial, 8)
  (x, y) = (Crc.shift_bits(u32(a), polynomial, 8), Crc.shift_bits(u32(b), polynomial, 8))
  cancels_out(Crc.shift_bits(start, polynomial, 8), x, y, u32(next_a), u32(next_b))
  spreads_past_a_byte(u32(a) ^ u32(b))
}

proof fn cancels_out(shared: u32, a: u32, b: u32, next_a: u32, next_b: u32) {
  claim if (shared ^ a) ^ next_a == (shared ^ b) ^ next_b { a ^ b == next_a ^ next_b } by bits
}

proof fn spreads_past_a_byte(byte: u32) {
  claim if 0 < byte <= 255 { Crc.shift_bits(byte, polynomial, 8) > 255 }
}
