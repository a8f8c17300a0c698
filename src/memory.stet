// The machine's memory, which remembers the pages that a run has written to. Resetting it copies
// back only those, so the cost of a run doesn't depend on how much memory the parser declares.
//
// Runs that begin alike share the stores of that beginning. What each does afterward is stored
// tentatively, and rewinding puts back only the pages that those stores dirtied.

import hint

pub const page_size = 256

// How many bytes one load or store moves. Numbers are little-endian.
pub type Width = Int where it == 1 or it == 2 or it == 4

pub const patch_size = 8
const patches_per_page = page_size / patch_size

// Some of the memory's bytes, from `patch_size` times `number` on. A patch is stale if the run
// that's given it might have stored other bytes there than the run that it's from.
pub data Patch { number: u32, bytes: [u8; patch_size], is_stale: Bool = false }

pub type Memory {
  pub readonly image: Frozen<List<u8>>,  // What the memory holds at the start of a run.
  pub readonly bytes: List<u8>,
  is_dirty: List<Bool>,  // It has an item for each page.
  dirty_pages: List<Size>,
  is_stale: List<Bool>,     // It has an item for each patch in each page.
  is_saved: List<Bool>,     // It has an item for each page too.
  saved_pages: List<Size>,  // The pages that have had a tentative store.
  saved_bytes: List<u8>,    // What those pages held before it, in the same order.
}
  tested claim @bytes.size == @image.value.size
    and @is_dirty.size == @bytes.size.ceil_div(page_size)
  tested claim every page in @dirty_pages { page < @is_dirty.size }

  // No write goes unrecorded.
  tested claim every at in 0..@bytes.size {
    @is_dirty[at / page_size] or @bytes[at] == @image.value[at]
  }
  tested claim every page in 0..@is_dirty.size {
    if @is_dirty[page] { @dirty_pages.has(page) }
  }

  tested claim @is_saved.size == @is_dirty.size
    and @is_stale.size == @is_dirty.size * patches_per_page
  tested claim @saved_bytes.size >= page_size * @saved_pages.size
  tested claim every page in @saved_pages { page < @is_dirty.size and @is_dirty[page] }
  tested claim every page in 0..@is_saved.size {
    if @is_saved[page] { @saved_pages.has(page) }
  }

pub fn Memory.new(image: Frozen<List<u8>>) -> Memory {
  tested claim result.bytes == image.value and result.image == image

  no_pages = List.filled(image.value.size.ceil_div(page_size), false)
  Memory {
    image,
    bytes: image.value,
    is_dirty: no_pages,
    dirty_pages: [],
    is_stale: List.filled(no_pages.size * patches_per_page, false),
    is_saved: no_pages,
    saved_pages: [],
    saved_bytes: [],
  }
}

// Returns false, and writes nothing, unless all of the bytes are inside the memory.
pub inline fn Memory.store(edit self, at: Int, width: Width, value: u32) -> Bool {
  if at < 0 or at > @bytes.size - width { return false }

  // A store needn't be aligned, so it can touch two pages.
  @mark_dirty(at / page_size)
  @mark_dirty((at + width - 1) / page_size)
  write(edit @bytes, at, width, value)
  true
}

// It's like `store`, but `rewind` undoes it.
pub inline fn Memory.store_tentatively(edit self, at: Int, width: Width, value: u32) -> Bool {
  if at < 0 or at > @bytes.size - width { return false }

  (first, last) = (at / page_size, (at + width - 1) / page_size)
  if not @is_saved[first] {
    hint.cold_path()
    @save(first)
  }

  if last != first and not @is_saved[last] {
    hint.cold_path()
    @save(last)
  }

  write(edit @bytes, at, width, value)
  true
}

// Undoes the tentative stores. An ordinary one since then is undone too, if it's on the same page.
pub simd fn Memory.rewind(edit self) {
  for place, page in @saved_pages {
    copy_page(edit @bytes[page * page_size..], @saved_bytes[place * page_size..])
    @is_saved[page] = false
  }

  @saved_pages.clear()
}

// Returns the patch that has this byte in it. The last one may end with padding.
pub inline fn Memory.patch_at(self, at: Size) -> Patch {
  require at < @bytes.size

  var patch = Patch { number: u32(at / patch_size), bytes: [0; patch_size] }
  copy_up_to(edit patch.bytes, @bytes[at - at % patch_size..], patch_size)
  patch
}

pub inline fn Memory.apply(edit self, patch: Patch) {
  require Int(patch.number) * patch_size < @bytes.size

  at = Int(patch.number) * patch_size
  @mark_dirty(at / page_size)
  copy_up_to(edit @bytes[at..], patch.bytes, patch_size)
  @is_stale[patch.number] |= patch.is_stale
}

// Returns whether any of these bytes has had a stale patch since the last reset.
pub inline fn Memory.has_stale(self, at: Size, width: Width) -> Bool {
  @is_stale[at / patch_size] | @is_stale[(at + width - 1) / patch_size]
}

pub simd fn Memory.reset(edit self) {
  // Whatever was stored, the memory is then as it was when it was new.
  tested claim @bytes == @image.value and @image == old @image
  tested claim never panics

  @rewind()
  for page in @dirty_pages {
    copy_page(edit @bytes[page * page_size..], @image.value[page * page_size..])
    @is_stale[page * patches_per_page..][..patches_per_page].fill(false)
    @is_dirty[page] = false
  }

  @dirty_pages.clear()
}

simd fn Memory.save(edit self, page: Size) {
  hint.no_inline()
  @mark_dirty(page)
  start = @saved_pages.size * page_size
  if @saved_bytes.size < start + page_size { @saved_bytes.grow_to(start + page_size, 0) }
  copy_page(edit @saved_bytes[start..], @bytes[page * page_size..])
  @is_saved[page] = true
  @saved_pages.push(page)
}

inline fn Memory.mark_dirty(edit self, page: Size) {
  if @is_dirty[page] { return }
  @is_dirty[page] = true
  @dirty_pages.push(page)
}

inline fn copy_page(edit to: [u8], source: [u8]) { copy_up_to(edit to, source, page_size) }

// Copies fewer bytes only at the end of the memory. The usual size is a constant, which is faster.
inline fn copy_up_to(edit to: [u8], source: [u8], size: Size) {
  available = min(to.size, source.size)
  if available >= size {
    to[..size].copy_from(source[..size])
  } else {
    to[..available].copy_from(source[..available])
  }
}

inline fn write(edit bytes: [u8], at: Size, width: Width, value: u32) {
  match width {
    1 => bytes[at] = u8.wrap(value)
    2 => bytes.store_le16(at, u16.wrap(value))
    else => bytes.store_le32(at, value)
  }
}

// Returns none unless all of the number is inside the bytes.
pub inline fn load(bytes: [u8], at: Int, width: Width) -> u32? {
  if at < 0 or at > bytes.size - width { return none }
  match width {
    1 => u32(bytes[at])
    2 => u32(bytes.load_le16(at))
    else => bytes.load_le32(at)
  }
}
