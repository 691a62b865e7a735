// Working buffers, whose memory goes back to the system as soon as they're dropped.
//
// The runtime keeps most freed blocks for their own thread to use again. Each pass here wants other
// sizes than the last, so that could double the memory that the process holds. But it does give
// back a block of 32 MB, and the part of one that's never touched takes no memory.
const own_block_bytes = 32 << 20
const small_block_bytes = 64 * 1024  // Smaller blocks are quicker to use again than to give back.
const huge_page_bytes = 2 << 20

pub trait Item: Plain { const item_bytes: Size }

pub Bool is Item { item_bytes = 1 }
pub u8 is Item { item_bytes = 1 }
pub u32 is Item { item_bytes = 4 }
pub u64 is Item { item_bytes = 8 }

// Makes sure that a buffer can grow to this size without moving.
pub inline fn reserve<T: Item>(edit buffer: List<T>, size: Size) {
  bytes = size * T.item_bytes
  block_bytes = if bytes <= small_block_bytes {
    small_block_bytes
  } else {
    max(bytes, own_block_bytes)
  }

  buffer.reserve_exact(max(block_bytes / T.item_bytes - buffer.size, 0))
}

// Makes a buffer at least this large.
pub fn make_room<T: Item>(edit buffer: List<T>, size: Size, zero: T) {
  if buffer.size >= size { return }
  reserve(edit buffer, size)
  buffer.grow_to(size, zero)
}

// The memory that a buffer of this many bytes takes. A large one takes whole huge pages.
pub fn footprint(bytes: Size) -> Size {
  if bytes < huge_page_bytes { bytes } else { bytes.round_up(huge_page_bytes) }
}

// The most that a buffer can hold within a limit.
pub fn within(limit: Size) -> Size {
  claim footprint(result) <= limit

  if limit < huge_page_bytes { limit } else { limit / huge_page_bytes * huge_page_bytes }
}

test "a buffer keeps its items as it grows, and never shrinks" {
  var buffer: List<u32> = [7]
  size = each(1, 2, small_block_bytes)
  make_room(edit buffer, size, 0)
  make_room(edit buffer, 1, 0)
  expect buffer.size == size and buffer[0] == 7 and buffer.sum() == 7
}
