import codec

// The checksums here were worked out by zlib.
test "a picture of 2 by 3 has a header, a block for each line, and an end" {
  expect codec.hex(encode(2, 3, (x, y) => [u8(x), u8(y), 255]))
    == [
      "89504e470d0a1a0a",
      "0000000d4948445200000002000000030802000000368849d6",
      "0000002a494441547801",
      "000700f8ff000000ff0100ff",
      "000700f8ff000001ff0101ff",
      "010700f8ff000002ff0102ff",
      "391d060402265c39",
      "0000000049454e44ae426082",
    ].join("")
}

test "the checksum's sums go round" {
  var checksum = Adler {}
  checksum.add(List.filled(6000, u8(255)))
  expect checksum == Adler { sum: 0x59ea, sum_of_sums: 0xa497 }
}
