// The manifest says which segments make up a store. Replacing it is what commits a change.
import bytes { Bytes }
import crc
import ./segments

pub data Manifest {
  next_number: Size = 1,
  segments: List<segments.Summary> = [],  // The oldest comes first.
}

Manifest is Bytes { is_saved = true }

const signature = "flash store 1\n"

pub fn Manifest.encode(self) -> List<u8> {
  body = bytes.encode(self)
  concat([signature, crc.crc32c(0, body).be_bytes(), body])
}

pub fn decode(contents: [u8]) -> Manifest? {
  rest = try contents.strip_prefix(signature)
  checksum = try rest.be32(0)
  body = rest[4..]
  if crc.crc32c(0, body) != checksum { return none }
  bytes.try_decode<Manifest>(body)
}

test "a manifest reads back, unless any byte is changed or cut off" {
  good = Manifest { next_number: 7 }.encode()
  expect decode(good)?.next_number == 7
  for at in 0..good.size {
    var bad = copy good
    bad[at] ^= 1
    expect decode(bad) is none and decode(good[..at]) is none
  }
}
