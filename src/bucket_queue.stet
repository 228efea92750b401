// A priority queue for keys that are whole minutes. Items with the same key share a bucket, so only
// the keys need a heap, and most pushes and pops touch just the end of one list.
import ./forecast { Minute }

pub type BucketQueue<T> {
  buckets: List<List<T>> = [],  // indexed by key
  keys: Heap<Minute> = Heap(),  // of the buckets that aren't empty
  spares: List<List<T>> = [],   // empty lists whose memory is likely to be in the cache
}

pub fn BucketQueue.new<T>() -> BucketQueue<T> { BucketQueue {} }

pub inline fn BucketQueue.lowest_key<T>(self) -> Minute? { try @keys.peek() }

pub inline fn BucketQueue.push<T>(edit self, key: Minute, take item: T) {
  if key >= @buckets.size or @buckets[key].is_empty() { @open_bucket(key) }
  @buckets[key].push(item)
}

// Removes an item with the lowest key, unless that key is above `limit`.
pub inline fn BucketQueue.pop_up_to<T>(edit self, limit: Int) -> T? {
  key = try @lowest_key()
  if key > limit { return none }
  item = @buckets[key].pop() else panic("a listed bucket has an item")
  if @buckets[key].is_empty() { @close_bucket(key) }
  item
}

fn BucketQueue.open_bucket<T>(edit self, key: Minute) {
  while @buckets.size <= key { @buckets.push([]) }
  if @spares.pop() is some(spare) { @buckets[key] = spare }
  @keys.push(key, (a, b) => a < b)
}

fn BucketQueue.close_bucket<T>(edit self, key: Minute) {
  @spares.push(replace(edit @buckets[key], []))
  @keys.pop((a, b) => a < b)
}
