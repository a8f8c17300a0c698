// A run reaches little of a large parser, so a map of its branches is cut into blocks, which are
// dealt in turn to 64 regions. Only the regions with hits in them need be scanned or cleared.
import masks

pub const block_size = 128
const region_count = 64
const row_size = region_count * block_size

// A set of a map's regions, with a bit for each.
pub type Regions = u64

pub spec fn is_in(regions: Regions, branch: Int) -> Bool { has_bit(regions, number_of(branch)) }

spec fn number_of(branch: Int) -> Int { branch / block_size % region_count }

pub inline fn region_of(branch: Size) -> Regions {
  claim every k in 0..region_count { has_bit(result, k) == (k == number_of(branch)) }

  u64(1) << (branch / block_size % region_count)
}

// A walk over the blocks in some regions of a map, a region at a time.
pub type Blocks {
  left: Regions,
  row: Size,  // How many blocks it has given from the first region that's left.
  pub readonly map_size: Size,
}

// Whether the walk has yet to give the block that this branch is in.
pub spec fn Blocks.has(self, branch: Int) -> Bool {
  0 <= branch < @map_size
    and is_in(@left, branch)
    and (number_of(branch) != masks.first_set_bit(@left) or branch / row_size >= @row)
}

// This gets smaller with each block that it gives.
pub spec fn Blocks.reserve(self) -> Int { (Int(@left) << 57) + max(0, @map_size - @row) }

pub inline fn Blocks.new(regions: Regions, map_size: Size) -> Blocks {
  claim result.map_size == map_size
  claim every branch in 0..map_size { result.has(branch) == is_in(regions, branch) }

  Blocks { left: regions, row: 0, map_size }
}

// Returns the first branch of the next block.
pub inline fn Blocks.next(edit self) -> Size? {
  claim @map_size == old @map_size
  claim result is none or @reserve() < (old self).reserve()
  claim if result is some(start) {
    start % block_size == 0 and (old self).has(start) and every branch in 0..@map_size {
      if start <= branch < start + block_size {
        (old self).has(branch) and not @has(branch)
      } else {
        @has(branch) == (old self).has(branch)
      }
    }
  }

  claim if result is none {
    every branch in 0..@map_size { not (old self).has(branch) and not @has(branch) }
  }

  while @left != 0 {
    invariant every branch in 0..@map_size { @has(branch) == (old self).has(branch) }

    start = @row * row_size + masks.first_set_bit(@left) * block_size
    if start < @map_size {
      @row += 1
      return start
    }

    (@left, @row) = (masks.clear_first_set_bit(@left), 0)
  }

  none
}
