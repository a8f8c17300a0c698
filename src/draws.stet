// The numbers that a random.Rng gives, made many at a time. That's quicker, and it lets a number
// that's only sometimes needed be drawn without a branch that can't be predicted.
import random { Rng }

const batch_size = 256

pub type Draws { rng: Rng, batch: [u64; batch_size], used: Size } where used <= batch_size

pub fn Draws.new(rng: Rng) -> Draws { Draws { rng, batch: [0; batch_size], used: batch_size } }

pub inline fn Draws.next(edit self) -> u64 { @next_if(true) }

pub inline fn Draws.below(edit self, limit: Int) -> Int { @below_if(true, limit) }

// Unless it's needed, this draws nothing, and its result means nothing.
pub inline fn Draws.below_if(edit self, is_needed: Bool, limit: Int) -> Int {
  require limit >= 1

  var drawn = @next_if(is_needed)
  if drawn *% u64(limit) < u64(limit) {
    if is_needed { drawn = @unbiased(drawn, u64(limit)) }
  }

  Int(drawn.mul_high(u64(limit)))
}

inline fn Draws.next_if(edit self, is_needed: Bool) -> u64 {
  if @used == batch_size { @refill() }

  drawn = @batch[@used]
  @used += Int(is_needed)
  drawn
}

fn Draws.refill(edit self) {
  claim @used == 0

  var rng = @rng
  for edit number in @batch { number = rng.next() }
  @rng = rng
  @used = 0
}

// Replaces a draw that would make some results likelier than others, as Rng.below does.
fn Draws.unbiased(edit self, first: u64, limit: u64) -> u64 {
  require limit >= 1

  var drawn = first
  for _ in 0..64 {
    if drawn *% limit >= (0 -% limit) % limit { break }
    drawn = @next()
  }

  drawn
}
