// The machine's memory, which remembers the pages that a run has written to. Resetting it copies
// back only those, so the cost of a run doesn't depend on how much memory the parser declares.

pub const page_size = 256

// How many bytes one load or store moves. Numbers are little-endian.
pub type Width = Int where it == 1 or it == 2 or it == 4

pub type Memory {
  pub readonly image: Frozen<List<u8>>,  // What the memory holds at the start of a run.
  pub readonly bytes: List<u8>,
  is_dirty: List<Bool>,  // It has an item for each page.
  pub readonly dirty_pages: List<Size>,
}
  claim @bytes.size == @image.value.size and @is_dirty.size == @bytes.size.ceil_div(page_size)
  claim every page in @dirty_pages { page < @is_dirty.size }

  // No write goes unrecorded.
  claim every at in 0..@bytes.size { @is_dirty[at / page_size] or @bytes[at] == @image.value[at] }
  claim every page in 0..@is_dirty.size {
    if @is_dirty[page] { @dirty_pages.has(page) }
  }

pub fn Memory.new(image: Frozen<List<u8>>) -> Memory {
  claim result.bytes == image.value and result.image == image

  Memory {
    image,
    bytes: image.value,
    is_dirty: List.filled(image.value.size.ceil_div(page_size), false),
    dirty_pages: [],
  }
}

// Returns false, and writes nothing, unless all of the bytes are inside the memory.
pub inline fn Memory.store(edit self, at: Int, width: Width, value: u32) -> Bool {
  if at < 0 or at > @bytes.size - width { return false }

  // A store needn't be aligned, so it can touch two pages.
  @mark_dirty(at / page_size)
  @mark_dirty((at + width - 1) / page_size)
  match width {
    1 => @bytes[at] = u8.wrap(value)
    2 => @bytes.store_le16(at, u16.wrap(value))
    else => @bytes.store_le32(at, value)
  }

  true
}

pub fn Memory.reset(edit self) {
  // Whatever was stored, the memory is then as it was when it was new.
  claim @bytes == @image.value and @image == old @image
  claim @dirty_pages.is_empty() and not @is_dirty.has(true)
  claim never panics

  for page in @dirty_pages {
    start = page * page_size
    end = min(start + page_size, @bytes.size)
    @bytes[start..end].copy_from(@image.value[start..end])
    @is_dirty[page] = false
  }

  @dirty_pages.clear()
}

inline fn Memory.mark_dirty(edit self, page: Size) {
  if @is_dirty[page] { return }
  @is_dirty[page] = true
  @dirty_pages.push(page)
}

// Returns none unless all of the number is inside the bytes.
pub inline fn load(bytes: [u8], at: Int, width: Width) -> u32? {
  if at < 0 or at > bytes.size - width { return none }
  match width {
    1 => u32(bytes[at])
    2 => u32(bytes.load_le16(at))
    else => bytes.load_le32(at)
  }
}
