// A frame, as on ISOBUS: a 29-bit identifier and up to eight bytes of data.

const max_data_size = 8

// The start bit, identifier, control bits, checksum, acknowledgement and end of a frame take 64
// bits, and the wire then has to stay quiet for 3 more.
const overhead_bits = 67

pub type Identifier = Int where 0 <= it < 1 << 29

// The data is kept in an array, so that copying a frame doesn't allocate.
pub type Frame {
  pub readonly identifier: Identifier,
  bytes: [u8; max_data_size],
  size: Int where 0 <= it <= max_data_size,
}

// Returns none if there's too much data for one frame.
pub fn Frame.of(identifier: Identifier, data: [u8]) -> Frame? {
  claim (result is not none) == (data.size <= 8)
  claim if result is some(frame) { frame.identifier == identifier and frame.data() == data }

  if data.size > max_data_size { return none }
  var bytes = [u8(0); max_data_size]
  for at, byte in data { bytes[at] = byte }
  Frame { identifier, bytes, size: data.size }
}

pub fn Frame.data(self) -> [u8] { @bytes[..@size] }

// How long the frame holds the wire, in bits. Stuff bits aren't counted.
pub fn Frame.bit_count(self) -> Int { overhead_bits + 8 * @size }
