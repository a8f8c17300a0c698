fn fences_for(sizes: [Int]) -> Fences {
  var fences = Fences()
  for number, size in sizes {
    _ = fences.declare("block{number}")
    fences.grow_to(fences.memory_size() + size / 2)
    fences.grow_to(fences.memory_size() + size - size / 2)
  }

  fences
}

type Verdict = at(Int) | overrun(Int, Int)

fn verdict(fences: Fences, named: BlockNumber?, address: u32, width: Width) -> Verdict {
  :at(fences.unfenced(named, address, width) catch e { return :overrun(e.block, e.offset) })
}

test "each block begins a gap after the end of the one before" {
  fences = fences_for([4, 0, 3])
  expect fences.blocks.map(block => (block.address, block.size))
    == [(4096, 4), (8196, 0), (12_292, 3)]
  expect fences.memory_size() == 7
}

fn among_three(named: BlockNumber?, address: u32, width: Width) -> Verdict {
  verdict(fences_for([4, 0, 3]), named, address, width)
}

test among_three {
  0, 4096, 4           => :at(4096)
  0, 4097, 4           => :overrun(0, 1)
  0, 12_292, 1         => :overrun(0, 8196)
  0, 0x8000_0000, 1    => :overrun(0, 0x7fff_f000)
  0, 0x8000_1000, 1    => :overrun(0, -0x8000_0000)
  0, 0xffff_ffff, 4    => :overrun(0, -4097)
  1, 8196, 1           => :overrun(1, 0)
  2, 12_294, 1         => :at(4102)
  none, 2047, 4        => :at(2047)
  none, 2048, 1        => :overrun(0, -2048)
  none, 4095, 2        => :overrun(0, -1)
  none, 6147, 4        => :overrun(0, 2051)
  none, 6148, 1        => :overrun(1, -2048)
  none, 12_292, 2      => :at(4100)
  none, 14_342, 1      => :overrun(2, 2050)
  none, 14_343, 1      => :at(14_343)
  none, 0x8000_0000, 1 => :at(0x8000_0000)
}

// It follows the ticket's words, and looks at every block.
fn plain_verdict(sizes: [Int], address: Int, width: Int) -> Verdict {
  var start = 0x1000, packed = 0x1000
  for number, size in sizes {
    offset = address - start
    if offset >= 0 and offset + width <= size { return :at(packed + offset) }
    if -2048 <= offset < size + 2048 { return :overrun(number, offset) }
    start += size + 4096
    packed += size
  }

  :at(address)
}

type BlockSize = Int where 0 <= it <= 10_000

test "an address near any edge is judged as by looking at every block" (sizes: List<BlockSize>) {
  fences = fences_for(sizes)
  for block in fences.blocks {
    for edge in [Int(block.address) - 2048, block.address, block.end(), block.end() + 2048] {
      for address in edge - 4..=edge {
        for width in [1, 2, 4] {
          expect verdict(fences, none, u32(address), width) == plain_verdict(sizes, address, width)
        }
      }
    }
  }
}

test "with no blocks, nothing is an overrun" (address: u32) {
  expect verdict(Fences(), none, address, 1) == :at(address)
}

test "the most blocks can have all of the memory" {
  fences = fences_for(List.filled(4096, 4096))
  expect verdict(fences, none, 0x1ff_ffff, 1) == :at(0x100_0fff)
  expect verdict(fences, none, 0x200_0000, 1) == :overrun(4095, 4096)
}
