// Writes a PNG file of 8-bit red, green and blue, with no compression.
import crc

pub type Color = [u8; 3]

const signature: [u8; 8] = [0x89, 'P', 'N', 'G', '\r', '\n', 0x1a, '\n']

// Eight bits for each of red, green and blue, the usual compression and filters, and no
// interlacing.
const pixel_format: [u8; 5] = [8, 2, 0, 0, 0]
const no_filter: u8 = 0

// This says that DEFLATE blocks follow.
const zlib_header: [u8; 2] = [0x78, 0x01]

// A line is a block of its own, which can have up to 65,535 bytes.
const max_width = (0xffff - 1) / 3

// `color_at` is given a pixel's x and y, from the top left.
pub fn encode(width: Size, height: Size, color_at: fn(Int, Int) -> Color) -> List<u8> {
  require 1 <= width <= max_width and height >= 1

  var header = List<u8>()
  header.put_be32(u32(width))
  header.put_be32(u32(height))
  header.extend(pixel_format)

  var file = copy signature[..]
  put_chunk(edit file, "IHDR", header)
  put_chunk(edit file, "IDAT", zlib_stream(width, height, color_at))
  put_chunk(edit file, "IEND", [])
  file
}

fn put_chunk(edit file: List<u8>, kind: [u8], contents: [u8]) {
  file.put_be32(u32(contents.size))
  file.extend(kind)
  file.extend(contents)
  file.put_be32(crc.crc32(crc.crc32(0, kind), contents))
}

fn zlib_stream(width: Size, height: Size, color_at: fn(Int, Int) -> Color) -> List<u8> {
  var stream = copy zlib_header[..], checksum = Adler {}
  for y in 0..height {
    var line: List<u8> = [no_filter]
    for x in 0..width { line.extend(color_at(x, y)) }
    put_stored_block(edit stream, line, is_last: y == height - 1)
    checksum.add(line)
  }

  stream.put_be16(checksum.sum_of_sums)
  stream.put_be16(checksum.sum)
  stream
}

fn put_stored_block(edit stream: List<u8>, bytes: [u8], is_last: Bool) {
  stream.push(u8(is_last))
  stream.put_le16(u16(bytes.size))
  stream.put_le16(~u16(bytes.size))
  stream.extend(bytes)
}

// The Adler-32 checksum, from RFC 1950.
type Adler { sum: u16 = 1, sum_of_sums: u16 = 0 }

const adler_modulus = 65521

fn Adler.add(edit self, bytes: [u8]) {
  for byte in bytes {
    @sum = u16((Int(@sum) + byte) % adler_modulus)
    @sum_of_sums = u16((Int(@sum_of_sums) + @sum) % adler_modulus)
  }
}
