// The engine's memory. Runs that begin alike share the stores of that beginning, which are applied
// as patches. What each run stores afterward is undone by putting back only the pages it dirtied.
//
// A parser never reads most of what it writes. So a page is ignored, and its stores are dropped,
// until some run loads from it. That run stops there, and has to be made again after a reset.
import ./memory { Width, page_size }

pub const patch_size = 8
const patches_per_page = page_size / patch_size

// Some of the memory's bytes, from `patch_size` times `number` on. A patch is stale if the run
// that's given it might have stored other bytes there than the run that it's from.
pub data Patch { number: u32, bytes: [u8; patch_size], is_stale: Bool }

pub inline fn Patch.of(bytes: [u8], number: u32) -> Patch {
  var patch = Patch { number, bytes: [0; patch_size], is_stale: false }
  copy_padded(edit patch.bytes, bytes[Int(number) * patch_size..])
  patch
}

type PageState =
  | ignored
  | clean    // It's as it is in the image.
  | patched  // It's in `patched_pages`.
  | saved    // The latest run has dirtied it, and it's in `saved_pages`.

data SavedPage { number: Size, state: PageState, bytes: [u8; page_size] }

// A load was from a page that's ignored, or from a stale patch.
pub data Unsure {}

pub type Scratch {
  pub readonly image: Frozen<List<u8>>,
  size: Size,
  bytes: List<u8>,      // It's padded to whole pages, and an ignored page's bytes mean nothing.
  is_sure: List<Bool>,  // For each patch's bytes, whether a load of them can be trusted.
  states: List<PageState>,
  patched_pages: List<Size> = [],
  saved_pages: List<SavedPage> = [],
  wanted_pages: Set<Size> = Set(),  // They've been loaded from, but are ignored until the reset.

  // What a plain memory would hold after the patches, and after the latest run's stores too.
  pub readonly shared: ProofOnly<List<u8>>,
  pub readonly contents: ProofOnly<List<u8>>,
}
  claim @image.value.size == @size and @shared.size == @size and @contents.size == @size
  claim @states.size == @size.ceil_div(page_size) and @bytes.size == @states.size * page_size
  claim @is_sure.size == @states.size * patches_per_page
  claim every number, is_sure in @is_sure {
    if is_sure { @states[number / patches_per_page] != :ignored }
  }
  claim every at, byte in @contents { @states[at / page_size] == :ignored or @bytes[at] == byte }

  // No store and no patch goes unrecorded.
  claim every at, byte in @contents {
    @states[at / page_size] is :ignored | :saved or byte == @shared[at]
  }
  claim every at, byte in @shared {
    @states[at / page_size] != :clean or byte == @image.value[at]
  }
  claim every page, state in @states { state != :patched or @patched_pages.has(page) }
  claim every page, state in @states {
    state != :saved or any saved in @saved_pages { saved.number == page }
  }
  claim every saved in @saved_pages {
    @states.get(saved.number) == :saved
      and (saved.state == :clean or (saved.state == :patched and @patched_pages.has(saved.number)))
  }
  claim every saved in @saved_pages { saved.is_copy_of(@shared, @image.value) }

spec fn SavedPage.is_copy_of(self, shared: [u8], image: [u8]) -> Bool {
  every at, byte in shared {
    if at / page_size == @number {
      @bytes[at % page_size] == byte and (@state != :clean or image.get(at) == byte)
    }
  }
}

// The bytes, with as much of the piece as fits written over them from `start` on.
spec fn overwritten(bytes: [u8], start: Int, piece: [u8]) -> [u8] {
  claim result.size == bytes.size
  claim every at, byte in result {
    byte == if start <= at < start + piece.size { piece[at - start] } else { bytes[at] }
  }

  range_list(0, bytes.size).map(at => piece.get(at - start) else bytes.get(at) else 0)
}

pub spec fn patched(bytes: [u8], patches: [Patch]) -> [u8] {
  last = patches.last() else return bytes
  overwritten(patched(bytes, patches[..patches.size - 1]), last.number * patch_size, last.bytes)
}

pub proof fn patches_add_up(bytes: [u8], earlier: [Patch], later: [Patch]) {
  claim patched(bytes, earlier + later) == patched(patched(bytes, earlier), later)
}

pub fn Scratch.new(image: Frozen<List<u8>>) -> Scratch {
  claim result.image == image and result.shared == image.value and result.contents == image.value

  page_count = image.value.size.ceil_div(page_size)
  Scratch {
    image,
    size: image.value.size,
    bytes: List.filled(page_count * page_size, 0),
    is_sure: List.filled(page_count * patches_per_page, false),
    states: List.filled(page_count, :ignored),
    shared: proof_only(image.value),
    contents: proof_only(image.value),
  }
}

// Returns none unless all of the number is inside the memory. Fails if it isn't sure of the number.
pub inline fn Scratch.load(edit self, at: u32, width: Width) -> u32? {
  claim if succeeds { result == memory.load(@contents, at, width) }
  claim @contents == old @contents and @shared == old @shared and @image == old @image

  (first, last) = (Int(at), Int(at) + width - 1)
  if last >= @size { return none }
  if not (@is_sure[first / patch_size] & @is_sure[last / patch_size]) {
    @want(first, last)
    fail Unsure {}
  }

  memory.load(@bytes, first, width)
}

// Returns false, and writes nothing, unless all of the bytes are inside the memory.
pub inline fn Scratch.store(edit self, at: u32, width: Width, value: u32) -> Bool {
  claim result == (at + width <= @contents.size) and @shared == old @shared and @image == old @image
  claim @contents
    == if result {
      overwritten(old @contents, at, value.le_bytes()[..width])
    } else {
      old @contents
    }

  (first, last) = (Int(at), Int(at) + width - 1)
  if last >= @size { return false }

  (state, is_split) = (@states[first / page_size], first / page_size != last / page_size)
  if state != :ignored or is_split {
    if state != :saved or is_split { @save(first, last) }
    @bytes[first..][..width].copy_from(value.le_bytes()[..width])
  }

  @contents = proof_only(overwritten(@contents, at, value.le_bytes()[..width]))
  true
}

// Undoes the latest run's stores, and then applies more patches.
pub inline fn Scratch.rewind(edit self, patches: [Patch]) {
  claim @shared == patched(old @shared, patches) and @contents == @shared and @image == old @image

  @undo_stores()
  for patch in patches { @apply(patch) }
}

inline fn Scratch.undo_stores(edit self) {
  claim @contents == @shared and @shared == old @shared and @image == old @image
  claim @saved_pages.is_empty()

  for done, saved in @saved_pages {
    invariant every at, byte in @shared {
      @states[at / page_size] is :ignored | :saved or @bytes[at] == byte
    }

    invariant every page, state in @states {
      state != :saved or any later in done..@saved_pages.size { @saved_pages[later].number == page }
    }

    @bytes.chunk(saved.number, page_size).copy_from(saved.bytes)
    @states[saved.number] = saved.state
  }

  @saved_pages.clear()
  @contents = proof_only(@shared)
}

inline fn Scratch.apply(edit self, patch: Patch) {
  proved require @saved_pages.is_empty() and @contents == @shared
  claim @shared == overwritten(old @shared, patch.number * patch_size, patch.bytes)
  claim @contents == @shared and @image == old @image and @saved_pages.is_empty()

  page = Int(patch.number) / patches_per_page
  @shared = proof_only(overwritten(@shared, patch.number * patch_size, patch.bytes))
  @contents = proof_only(@shared)
  if @states[page] == :ignored { return }
  if @states[page] == :clean {
    @states[page] = :patched
    @patched_pages.push(page)
  }

  @bytes.chunk(patch.number, patch_size).copy_from(patch.bytes)
  @is_sure[patch.number] &= not patch.is_stale
}

// Undoes all the stores and patches, and stops ignoring the pages that have been loaded from.
pub simd fn Scratch.reset(edit self) {
  claim @contents == @image.value and @shared == @image.value and @image == old @image

  @undo_stores()
  for page in @wanted_pages { @patched_pages.push(page) }

  @wanted_pages.clear()
  for done, page in @patched_pages {
    invariant every at, byte in @image.value {
      @states[at / page_size] != :clean or @bytes[at] == byte
    }

    invariant every other, state in @states {
      state is :ignored | :clean
        or any later in done..@patched_pages.size { @patched_pages[later] == other }
    }

    copy_padded(edit @bytes.chunk(page, page_size), @image.value[page * page_size..])
    @is_sure.chunk(page, patches_per_page).fill(true)
    @states[page] = :clean
  }

  @patched_pages.clear()
  (@shared, @contents) = (proof_only(@image.value), proof_only(@image.value))
}

// After the next reset, no page is ignored.
pub fn Scratch.want_all(edit self) {
  claim identical(self, Scratch { ..old self, wanted_pages: @wanted_pages })

  for page in 0..@states.size { @want(page * page_size, page * page_size) }
}

// A load or a store needn't be aligned, so these two take its first byte and its last.
fn Scratch.want(edit self, first: Size, last: Size) {
  claim identical(self, Scratch { ..old self, wanted_pages: @wanted_pages })

  for page in first / page_size..=last / page_size {
    if @states[page] == :ignored { @wanted_pages.add(page) }
  }
}

simd fn Scratch.save(edit self, first: Size, last: Size) {
  claim @states[first / page_size] is :ignored | :saved
    and @states[last / page_size] is :ignored | :saved
  claim @contents == old @contents and @shared == old @shared and @image == old @image

  @save_page(first / page_size)
  @save_page(last / page_size)
}

inline fn Scratch.save_page(edit self, number: Size) {
  claim @states
    == if (old @states)[number] == :ignored {
      old @states
    } else {
      (old @states).with_item_at(number, :saved)
    }

  claim @contents == old @contents and @shared == old @shared and @image == old @image

  state = @states[number]
  if state is :ignored | :saved { return }
  var saved = SavedPage { number, state, bytes: [0; page_size] }
  saved.bytes.copy_from(@bytes.chunk(number, page_size))
  @saved_pages.push(saved)
  @states[number] = :saved
}

// The source is too short only at the end of the memory. The usual size is a constant, which is
// faster.
inline fn copy_padded(edit to: [u8], source: [u8]) {
  if source.size >= to.size {
    to.copy_from(source[..to.size])
  } else {
    to[..source.size].copy_from(source)
  }
}
