// The engine's memory. Runs that begin alike share the stores of that beginning, which are applied
// as patches. What each run stores afterward is undone by putting back only the pages it dirtied.
//
// A parser never reads most of what it writes. So a page is ignored, and its stores are dropped,
// until some run loads from it. That run can't be trusted, and has to be made again after a reset.
import ./memory { Width, page_size }

pub const patch_size = 8
const patches_per_page = page_size / patch_size

// Some of the memory's bytes, from `patch_size` times `number` on. A patch is stale if the run
// that's given it might have stored other bytes there than the run that it's from.
pub data Patch { number: u32, bytes: [u8; patch_size], is_stale: Bool }

pub inline fn Patch.of(bytes: [u8], number: u32) -> Patch {
  var patch = Patch { number, bytes: [0; patch_size], is_stale: false }
  copy_padded(edit patch.bytes, bytes[Int(number) * patch_size..])
  patch
}

type PageState =
  | ignored
  | clean    // It's as it is in the image.
  | patched  // It's in `patched_pages`.
  | saved    // The latest run has dirtied it, and it's in `saved_pages`.

data SavedPage { number: Size, state: PageState, bytes: [u8; page_size] }

pub type Scratch {
  image: Frozen<List<u8>>,
  size: Size,
  bytes: List<u8>,      // It's padded to whole pages, and an ignored page's bytes mean nothing.
  is_sure: List<Bool>,  // For each patch's bytes, whether a load of them can be trusted.
  states: List<PageState>,
  patched_pages: List<Size> = [],
  saved_pages: List<SavedPage> = [],
  wanted_pages: Set<Size> = Set(),  // They've been loaded from, but are ignored until the reset.
}

pub fn Scratch.new(image: Frozen<List<u8>>) -> Scratch {
  page_count = image.value.size.ceil_div(page_size)
  Scratch {
    image,
    size: image.value.size,
    bytes: List.filled(page_count * page_size, 0),
    is_sure: List.filled(page_count * patches_per_page, false),
    states: List.filled(page_count, :ignored),
  }
}

// Returns none unless all of the number is inside the memory. Sets `is_doubtful` if the number
// can't be trusted.
pub inline fn Scratch.load(edit self, at: u32, width: Width, edit is_doubtful: Bool) -> u32? {
  (first, last) = (Int(at), Int(at) + width - 1)
  if last >= @size { return none }
  if not (@is_sure[first / patch_size] & @is_sure[last / patch_size]) {
    is_doubtful = true
    @want(first, last)
  }

  memory.load(@bytes, first, width)
}

// Returns false, and writes nothing, unless all of the bytes are inside the memory.
pub inline fn Scratch.store(edit self, at: u32, width: Width, value: u32) -> Bool {
  (first, last) = (Int(at), Int(at) + width - 1)
  if last >= @size { return false }

  (state, is_split) = (@states[first / page_size], first / page_size != last / page_size)
  if state == :ignored and not is_split { return true }
  if state != :saved or is_split { @save(first, last) }

  @bytes[first..][..width].copy_from(value.le_bytes()[..width])
  true
}

// Undoes the latest run's stores, and then applies more patches.
pub inline fn Scratch.rewind(edit self, patches: [Patch]) {
  for saved in @saved_pages {
    @bytes.chunk(saved.number, page_size).copy_from(saved.bytes)
    @states[saved.number] = saved.state
  }

  @saved_pages.clear()
  for patch in patches {
    page = Int(patch.number) / patches_per_page
    if @states[page] == :ignored { continue }
    if @states[page] == :clean {
      @states[page] = :patched
      @patched_pages.push(page)
    }

    @bytes.chunk(patch.number, patch_size).copy_from(patch.bytes)
    @is_sure[patch.number] &= not patch.is_stale
  }
}

// Undoes all the stores and patches, and stops ignoring the pages that have been loaded from.
pub simd fn Scratch.reset(edit self) {
  @rewind([])
  for page in @wanted_pages { @patched_pages.push(page) }
  @wanted_pages.clear()
  for page in @patched_pages {
    copy_padded(edit @bytes.chunk(page, page_size), @image.value[page * page_size..])
    @is_sure.chunk(page, patches_per_page).fill(true)
    @states[page] = :clean
  }

  @patched_pages.clear()
}

// After the next reset, no page is ignored.
pub fn Scratch.want_all(edit self) {
  for page in 0..@states.size { @want(page * page_size, page * page_size) }
}

// A load or a store needn't be aligned, so these two take its first byte and its last.
fn Scratch.want(edit self, first: Size, last: Size) {
  for page in first / page_size..=last / page_size {
    if @states[page] == :ignored { @wanted_pages.add(page) }
  }
}

simd fn Scratch.save(edit self, first: Size, last: Size) {
  for number in first / page_size..=last / page_size {
    state = @states[number]
    if state is :ignored | :saved { continue }
    var saved = SavedPage { number, state, bytes: [0; page_size] }
    saved.bytes.copy_from(@bytes.chunk(number, page_size))
    @saved_pages.push(saved)
    @states[number] = :saved
  }
}

// The source is too short only at the end of the memory. The usual size is a constant, which is
// faster.
inline fn copy_padded(edit to: [u8], source: [u8]) {
  if source.size >= to.size {
    to.copy_from(source[..to.size])
  } else {
    to[..source.size].copy_from(source)
  }
}
