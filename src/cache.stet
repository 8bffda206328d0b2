// Hints for the processor's cache. They never change an answer.

must not panic

const line_size = 64

// Asks for all of some bytes at once, which is much quicker than waiting for each line in turn.
pub inline fn prefetch(bytes: [u8]) {
  for line in 0..bytes.size by line_size { bytes.prefetch(line) }

  // The bytes needn't start on a line's boundary, so they may reach into one more.
  bytes.prefetch(bytes.size - 1)
}
