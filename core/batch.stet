// Swaps that are waiting to be made, so that each array can be worked on in a tight loop of its
// own.

const capacity = 128

pub type Batch { pairs: [(Int, Int); capacity] = [(0, 0); capacity], count: Int = 0 }
  where 0 <= count <= capacity

pub inline fn Batch.new() -> Batch { Batch {} }
pub inline fn Batch.swaps(self) -> [(Int, Int)] { @pairs[..@count] }
pub inline fn Batch.is_empty(self) -> Bool { @count == 0 }
pub inline fn Batch.is_full(self) -> Bool { @count == capacity }
pub inline fn Batch.clear(edit self) { @count = 0 }

pub inline fn Batch.push(edit self, a: Int, b: Int) {
  require not @is_full()
  claim @swaps() == (old self).swaps() + [(a, b)]

  @pairs[@count] = (a, b)
  @count += 1
}
