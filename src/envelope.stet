// The layout of a file of points with decimals. Numbers are little-endian, and the checksum is
// zlib's CRC-32.
//
//   mark    16 bytes  0x89, "COARSE STEPS 1" and 0
//   points  16 bytes each: the low 32 bits of x, y and z in steps, and the value
//   footer  1 byte    the number of decimal places
//           3 x 8     the lowest x, y and z in steps, or zeros if there are no points
//           8 bytes   the number of points
//           4 bytes   the checksum of the footer so far
//
// The footer comes last because `read` only knows it when it has printed the points. The size is
// never a multiple of 16, so a whole file can't pass for a plain one, even if its mark is damaged.
import ./frame { Frame, frame_bytes }
import ./layout { checksum_bytes }
import ./point { record_bytes }

pub const mark = concat([[u8(0x89)], "COARSE STEPS 1\u{0}"])
pub const footer_bytes = frame_bytes + 8 + checksum_bytes

pub data Footer { frame: Frame, count: layout.PointCount }

pub fn Footer.encode(self) -> List<u8> {
  var bytes = @frame.encode()
  bytes.put_le64(u64(@count))
  layout.seal(bytes)
}

// `bytes` is the end of a file.
pub fn decode_footer(bytes: [u8]) -> Footer? {
  claim never panics

  if bytes.size != footer_bytes or not layout.is_sealed(bytes) { return none }
  Footer {
    frame: try Frame.decode(bytes),
    count: try layout.PointCount.of(bytes.load_le64(frame_bytes)),
  }
}

// The size of the whole file that this ends.
pub fn Footer.file_bytes(self) -> Int { mark.size + @count * record_bytes + footer_bytes }
