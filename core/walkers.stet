// Lets several walkers share the work of following an order's cycles.
//
// A lone walker on a large order waits for memory at every step, since it can't know where to go
// next until it has read the entry that it's on. So one that's about to make a long jump joins a
// queue, and the others take their steps while its entry is loaded.

// This has to be a power of two.
const capacity = 32

// An order of this size stays in the processor's nearest cache, so no jump in it is long.
const cached_size = 4096

// A jump this short usually lands in memory that's loaded already.
const short_jump = 32

// A walker covers one stretch of a cycle. It began at `start`, and `next` is the position that it
// goes to next. What `holder` means is up to the walk.
pub data Walker { start: Int, holder: Int, next: Int }

// Returns how far a walker should jump without waiting in the queue, in an order of this size.
pub fn reach(size: Size) -> Size {
  if size <= cached_size { size } else { short_jump }
}

// A ring of the walkers that are waiting. The two counts only grow.
pub type Queue {
  reach: Size,
  ring: [Walker; capacity] = [Walker { start: 0, holder: 0, next: 0 }; capacity],
  pushed: Int = 0,
  popped: Int = 0,
}
  claim 0 <= @pushed - @popped <= capacity

// The walkers in the queue, from the one that has waited longest.
pub spec fn Queue.waiting(self) -> [Walker] {
  range_list(@popped, @pushed).map(count => @ring[count.floor_mod(capacity)])
}

pub fn Queue.new(reach: Size) -> Queue {
  claim result.waiting().is_empty()

  Queue { reach }
}

pub inline fn Queue.is_empty(self) -> Bool {
  claim result == @waiting().is_empty()

  @pushed == @popped
}

pub inline fn Queue.is_full(self) -> Bool { @pushed - @popped == capacity }

// Queues a walker that's at this position if its next jump is long, and returns whether it did.
pub inline fn Queue.defer(edit self, walker: Walker, at: Int) -> Bool {
  require not @is_full()
  claim @waiting() == if result { (old self).waiting() + [walker] } else { (old self).waiting() }

  if (walker.next - at).abs() <= @reach { return false }
  @push(walker)
  true
}

pub inline fn Queue.push(edit self, walker: Walker) {
  require not @is_full()
  claim @waiting() == (old self).waiting() + [walker]

  @ring[slot(@pushed)] = walker
  @pushed += 1
}

// Removes the walker that has waited longest.
pub inline fn Queue.pop(edit self) -> Walker {
  require not @is_empty()
  claim (old self).waiting() == [result] + @waiting()

  walker = @ring[slot(@popped)]
  @popped += 1
  walker
}

// Finds the waiting walker whose stretch begins at this position, and its place in the queue.
pub inline fn Queue.began_at(self, start: Int) -> (Int, Walker)? {
  claim if result is some((place, walker)) {
    @waiting().get(place) == walker and walker.start == start
  }

  for count in @popped..@pushed {
    if @ring[slot(count)].start == start { return (count - @popped, @ring[slot(count)]) }
  }

  none
}

pub inline fn Queue.replace(edit self, place: Int, walker: Walker) {
  proved require 0 <= place < @waiting().size
  claim @waiting() == (old self).waiting().with_item_at(place, walker)

  @ring[slot(@popped + place)] = walker
}

inline fn slot(count: Int) -> Int { count & (capacity - 1) }
