// Keeps the items' ids, terms and weights in a few long lists, and finds an item by its id.

import masks
import ./entry { TermId, Weight }

// Items are numbered as they arrive. No number is used twice, so the tree can go on mentioning an
// item that has been removed.
pub type Number = u32

// The item's terms and weights are a run of places in the store's lists. `run` packs its start, its
// size and whether the item has been removed. A size of `long` or more is kept in `long_sizes`.
data Record { id: Int, run: u64 }

const long = 0x7fff
const removed_bit: u64 = 0x8000

// Each bucket is one cache line. A tag is a byte of the id's hash, or 0 in an empty place. Only the
// first `bucket_size` are used, except that the last says whether the bucket has ever been full.
type Bucket { tags: [u8; 16] = [0; 16], numbers: [Number; bucket_size] = [0; bucket_size] }

const bucket_size = 12
const ids_per_bucket = 9
const has_spilled = 15

const row_size = 16

const tolerated_waste = 4096

pub type Store {
  records: List<Record>,
  // These have a row to spare at the end, so that one can be read from anywhere. They start with a
  // weight of 0 that belongs to no item.
  terms: List<TermId>,
  weights: List<Weight>,
  // The starts of the runs that removed items have left in those two lists, by their sizes.
  vacant: Map<Int, List<Size>>,
  long_sizes: Map<Number, Size>,
  buckets: List<Bucket>,
  // The ids whose buckets were full. Ids that were chosen to collide only cost a Map's time.
  spilled: Map<Int, Number>,
  pub readonly size: Size,
  // The items and terms that are in the store, and those that have been removed from it.
  bulk: Size,
  waste: Size,
}

pub fn Store.new() -> Store {
  Store {
    records: [],
    terms: List.filled(1 + row_size, 0),
    weights: List.filled(1 + row_size, 0.0),
    vacant: Map(),
    long_sizes: Map(),
    buckets: [Bucket {}],
    spilled: Map(),
    size: 0,
    bulk: 0,
    waste: 0,
  }
}

pub fn Store.id_of(self, number: Number) -> Int { @records[number].id }

// Returns the start and the size of the item's run.
inline fn Store.run_of(self, number: Number) -> (Size, Size) {
  run = @records[number].run
  size = Size(run & long)
  (Size(run >> 16), if size < long { size } else { @long_size_of(number) })
}

fn Store.long_size_of(self, number: Number) -> Size { @long_sizes[number] }

pub inline fn Store.terms_of(self, number: Number) -> [TermId] {
  (start, size) = @run_of(number)
  @terms[start..start + size]
}

pub inline fn Store.weights_of(self, number: Number) -> [Weight] {
  (start, size) = @run_of(number)
  @weights[start..start + size]
}

// Returns the item's weight for a term, or 0 if it has none. It compares a row of terms at once.
pub inline fn Store.weight_or_zero(self, number: Number, term: TermId) -> F64 {
  (start, size) = @run_of(number)
  var at = 0
  while at < size {
    row = @terms[start + at..][..row_size]
    lane = masks.bitmask_x16(k => row[k] == term).trailing_zeros()
    at += lane
    if lane < row_size { break }
  }

  @weights[if at < size { start + at } else { 0 }]
}

pub fn Store.prefetch_record(self, number: Number) { @records.prefetch(number) }

// Starts loading the item's terms and weights, or at least the first of them.
pub inline fn Store.prefetch_terms(self, number: Number) {
  (start, size) = @run_of(number)
  last = start + size - 1
  @terms.prefetch(start)
  @terms.prefetch(start + row_size - 1)
  @weights.prefetch(start)
  @weights.prefetch(min(start + 8, last))
  @weights.prefetch(min(start + 16, last))
}

// Returns the id's bucket and its tag.
fn Store.home_of(self, id: Int) -> (Int, u8) {
  mixed = u64.wrap(id) *% 0x9e37_79b9_7f4a_7c15
  hash = (mixed ^ (mixed >> 32)) *% 0xd6e8_feb8_6659_fd93
  (Int(hash.mul_high(u64(@buckets.size))), max(u8.wrap(hash >> 24), 1))
}

inline fn Bucket.places_tagged(self, tag: u8) -> u16 {
  masks.bitmask_x16(at => @tags[at] == tag) & ((1 << bucket_size) - 1)
}

pub fn Store.prefetch_id(self, id: Int) { @buckets.prefetch(@home_of(id).0) }

pub fn Store.find(self, id: Int) -> Number? {
  (home, tag) = @home_of(id)
  bucket = @buckets[home]
  var places = bucket.places_tagged(tag)
  while places != 0 {
    number = bucket.numbers[places.trailing_zeros()]
    if @id_of(number) == id { return number }
    places &= places - 1
  }

  if bucket.tags[has_spilled] == 0 { none } else { try @spilled.get(id) }
}

// Adds an item whose id isn't in the store.
pub inline fn Store.add(edit self, id: Int, given: [(TermId, Weight)]) -> Number {
  size = given.size
  start = @room_for(size)
  edit terms = @terms[start..start + size]
  edit weights = @weights[start..start + size]
  for at in 0..size { (terms[at], weights[at]) = given[at] }

  if @size >= @buckets.size * ids_per_bucket { @grow() }
  number = Number(@records.size)
  @records.push(Record { id, run: (u64(start) << 16) | u64(min(size, long)) })
  if size >= long { @long_sizes[number] = size }
  @place(id, number)
  @size += 1
  @bulk += 1 + size
  number
}

fn Store.room_for(edit self, size: Size) -> Size {
  if edit @vacant.get(size) is some(starts) and starts.pop() is some(start) { return start }
  start = @terms.size - row_size
  @terms.grow_by(size, 0)
  @weights.grow_by(size, 0.0)
  start
}

fn Store.place(edit self, id: Int, number: Number) {
  (home, tag) = @home_of(id)
  edit bucket = @buckets[home]
  at = bucket.places_tagged(0).trailing_zeros()
  if at < bucket_size {
    (bucket.tags[at], bucket.numbers[at]) = (tag, number)
  } else {
    bucket.tags[has_spilled] = 1
    @spilled[id] = number
  }
}

fn Store.grow(edit self) {
  @buckets = List.filled(@buckets.size * 2, Bucket {})
  @spilled.clear()
  for number in 0..@records.size {
    if @records.get(number + 16) is some(later) { @prefetch_id(later.id) }
    if @records[number].run & removed_bit == 0 { @place(@records[number].id, Number(number)) }
  }
}

// Removes an item that's in the store. Its terms can still be read until the next `add`.
pub fn Store.remove(edit self, number: Number) {
  id = @id_of(number)
  edit bucket = @buckets[@home_of(id).0]
  if bucket.tags[has_spilled] == 0 or @spilled.swap_remove(id) is none {
    for at in 0..bucket_size {
      bucket.tags[at] = if bucket.numbers[at] == number { 0 } else { bucket.tags[at] }
    }
  }

  (start, size) = @run_of(number)
  @vacant.get_or_insert(size, []).push(start)
  @records[number].run |= removed_bit
  @size -= 1
  @bulk -= 1 + size
  @waste += 1 + size
}

// Says whether enough has been removed to pay for building the index again.
pub fn Store.is_wasteful(self) -> Bool { @size == 0 or @waste > @bulk / 2 + tolerated_waste }
