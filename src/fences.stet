// With --fence, a parser's blocks have gaps between them, so that running off one is noticed. The
// gaps are only in the addresses. The memory holds the blocks side by side, as it does without
// fences, and each load or store is checked and turned into its address there.
import ./memory { Width }
import ./program { max_memory_size, memory_start }

pub const max_blocks = 4096
pub const max_name_size = 100
const gap = 4096

// Half of each gap belongs to the block on either side.
const margin = gap / 2

pub type BlockNumber = u16 where it < max_blocks

pub data Block { name: Text, address: u32, size: u32 }

pub data Overrun { block: BlockNumber, offset: i32 }

pub type Fences {
  pub readonly blocks: List<Block> = [],  // They're in the order that they were declared.

  // The addresses from the first block's margin on are cut into spans of a gap's size, and this has
  // the block that each span's first address is near. The rest are near that block or the next.
  spans: List<BlockNumber> = [],
}
  // The first block begins at 0x1000, and each later one 4,096 bytes after the one before.
  claim every number, block in @blocks {
    block.address == if number == 0 { 0x1000 } else { @blocks[number - 1].end() + 4096 }
  }
  claim every later, block in @blocks {
    every earlier in 0..later {
      @blocks[earlier].end() + gap * (later - earlier) <= block.address
    }
  }
  claim @blocks.size <= max_blocks and @memory_size() <= max_memory_size
  claim @spans.size == (@next_address() - memory_start).ceil_div(gap)
  claim every span, number in @spans {
    number < @blocks.size and @blocks[number].is_near(memory_start - margin + span * gap)
  }

spec fn Block.holds(self, address: Int, width: Int) -> Bool {
  @address <= address and address + width <= @address + @size
}

spec fn Block.is_near(self, address: Int) -> Bool {
  @address - 2048 <= address < @address + @size + 2048
}

inline fn Block.end(self) -> Int { Int(@address) + @size }

pub fn Fences.new() -> Fences { Fences {} }

// The gaps don't count.
pub fn Fences.memory_size(self) -> Int { @next_address() - gap * @blocks.size - memory_start }

fn Fences.next_address(self) -> Int {
  if @blocks.last() is some(last) { last.end() + gap } else { memory_start }
}

// Adds an empty block, and returns its address.
pub fn Fences.declare(edit self, name: Str) -> u32 {
  require @blocks.size < max_blocks
  claim @blocks == old @blocks + [Block { name, address: result, size: 0 }]

  (number, address) = (u16(@blocks.size), u32(@next_address()))
  @blocks.push(Block { name, address, size: 0 })
  @spans.push(number)
  address
}

// Makes the last block longer, until the blocks have this many bytes in all.
pub fn Fences.grow_to(edit self, memory_size: Size) {
  require not @blocks.is_empty() and @memory_size() <= memory_size <= max_memory_size
  claim @memory_size() == memory_size and @blocks.size == old @blocks.size

  (last, more) = (@blocks.size - 1, memory_size - @memory_size())
  @blocks[last].size += u32(more)
  @spans.grow_to((@blocks[last].end() + gap - memory_start).ceil_div(gap), u16(last))
}

spec fn Fences.has_all(self, address: Int, width: Int) -> Bool {
  any block in @blocks { block.holds(address, width) }
}

// Whether a load or a store overruns this block, as README.md says.
pub spec fn Fences.is_overrun(
  self,
  number: Int,
  named: BlockNumber?,
  address: Int,
  width: Int,
) -> Bool {
  block = @blocks.get(number) else return false
  match named {
    some(own) => own == number and not block.holds(address, width)
    none => block.is_near(address) and not @has_all(address, width)
  }
}

// Returns the address that a load or a store has without fences, or fails if it's an overrun. One
// that names no block and is near none keeps its address, since it's in the input or nowhere.
pub inline fn Fences.unfenced(self, named: BlockNumber?, address: u32, width: Width) -> u32 {
  require if named is some(number) { number < @blocks.size }
  claim never panics
  claim fails == any number in 0..@blocks.size { @is_overrun(number, named, address, width) }
  claim if fails Overrun(overrun) {
    @is_overrun(overrun.block, named, address, width)
      and overrun.offset == i32.wrap(address - @blocks[overrun.block].address)
  }

  // What's let through has its own block's bytes, or else none of the memory.
  claim if succeeds {
    every number, block in @blocks {
      if block.holds(address, width) { result == address - gap * number }
    }
  }

  claim if succeeds {
    if @has_all(address, width) {
      memory_start <= result and result + width <= memory_start + @memory_size()
    } else {
      result == address and not memory_start <= result < memory_start + @memory_size()
    }
  }

  number = named else @block_near(address) else return address
  block = @blocks[number]
  offset = address -% block.address
  if Int(offset) + width > block.size { fail Overrun { block: number, offset: i32.wrap(offset) } }
  address -% gap * u32(number)
}

// So a store can't change what's at any other address, in its own block or another.
pub proof fn no_byte_has_two_addresses(fences: Fences, a: u32, b: u32) {
  require a != b and fences.has_all(a, 1) and fences.has_all(b, 1)
  claim fences.unfenced(none, a, 1) != fences.unfenced(none, b, 1)
}

inline fn Fences.block_near(self, address: u32) -> BlockNumber? {
  claim every number, block in @blocks { block.is_near(address) == (result == number) }
  claim if result is some(number) { number < @blocks.size }

  first = try @spans.get((Int(address) + margin - memory_start).floor_div(gap))
  if address < @blocks[first].end() + margin { return first }
  if first + 1 < @blocks.size { first + 1 } else { none }
}
