const sample = Footer { frame: Frame { places: 2, lowest: [1, -2, 0x03_0405_0607] }, count: 9 }

test "a footer, worked by hand" {
  bytes = sample.encode()
  expect bytes[..33] == [
    2,
    1, 0, 0, 0, 0, 0, 0, 0,
    0xfe, 0xff, 0xff, 0xff, 0xff, 0xff, 0xff, 0xff,
    7, 6, 5, 4, 3, 0, 0, 0,
    9, 0, 0, 0, 0, 0, 0, 0,
  ]
  expect decode_footer(bytes) == sample
  expect mark.size == record_bytes and sample.file_bytes() == 16 + 9 * 16 + 37
}

test "a footer with any bit flipped is refused" {
  for bit in 0..footer_bytes * 8 {
    var bytes = sample.encode()
    bytes[bit / 8] ^= u8(1) << (bit % 8)
    expect decode_footer(bytes) is none
  }
}

test "a footer with impossible places, corner or count is refused, even if its checksum is right" {
  var bytes = sample.encode()
  bytes.truncate(footer_bytes - checksum_bytes)
  bytes[each(0, 7, 16, 32)] = 7
  expect decode_footer(layout.seal(bytes)) is none
}
