// Keeps the items' ids, terms and weights in a few long lists, and finds an item by its id.

part lemmas/store

import masks
import ./entry { TermId, Weight, Weights }

// Items are numbered as they arrive. No number is used twice, so the tree can go on mentioning an
// item that has been removed.
pub type Number = u32

// The item's terms and weights are a run of places in the store's lists. `run` packs its start, its
// size and whether the item has been removed. A size of `long` or more is kept in `long_sizes`.
data Record { id: Int, run: u64 }

const long = 0x7fff
const removed_bit: u64 = 0x8000

inline fn Record.new(id: Int, start: Size, size: Size) -> Record {
  claim result.id == id and result.start() == start and result.short_size() == min(size, long)
  claim not result.is_removed()

  Record { id, run: (u64(start) << 16) | u64(min(size, long)) }
}

inline fn Record.start(self) -> Size { Size(@run >> 16) }

inline fn Record.short_size(self) -> Size { Size(@run & long) }

inline fn Record.is_removed(self) -> Bool { @run & removed_bit != 0 }

// Each bucket is one cache line. A tag is a byte of the id's hash, or 0 in an empty place. Only the
// first `bucket_size` are used, except that the last says whether the bucket has ever been full.
type Bucket { tags: [u8; 16] = [0; 16], numbers: [Number; bucket_size] = [0; bucket_size] }

const bucket_size = 12
const ids_per_bucket = 9
const has_spilled = 15

const row_size = 16

const tolerated_waste = 4096

// Items with fewer terms than this count as all of one size.
const few_terms = 32

// What the store has under a number, until it's removed.
pub data Stored { id: Int, weights: Weights }

pub type Store {
  // By number. The claims say that the other fields hold just this.
  pub readonly items: ProofOnly<List<Stored?>> = proof_only([]),
  records: List<Record>,
  // These have a row to spare at the end, so that one can be read from anywhere. They start with a
  // weight of 0 that belongs to no item.
  terms: List<TermId>,
  weights: List<Weight>,
  // The starts of the runs that removed items have left in those two lists, by their sizes.
  vacant: Map<Int, List<Size>>,
  long_sizes: Map<Number, Size>,
  buckets: List<Bucket>,
  // The ids whose buckets were full. Ids that were chosen to collide only cost a Map's time.
  spilled: Map<Int, Number>,
  pub readonly size: Size,
  // The items and terms that are in the store, and those that have been removed from it.
  bulk: Size,
  waste: Size,
}

pub spec fn Store.is_valid(self) -> Bool {
  opaque
  @has_valid_runs()
    and has_no_id_twice(@items)
    and @size == @items.count(item => item is not none)
    and has_placed(@buckets, @spilled, @items, @items.size)
}

pub spec fn has_id(items: [Stored?], number: Int, id: Int) -> Bool {
  items.get(number) is some(some(item)) and item.id == id
}

pub spec fn lacks_id(items: [Stored?], id: Int) -> Bool {
  every number in 0..items.size { not has_id(items, number, id) }
}

pub spec fn has_no_id_twice(items: [Stored?]) -> Bool {
  every a in 0..items.size {
    every b in 0..items.size {
      if items[a] is some(one) and items[b] is some(other) and one.id == other.id { a == b }
    }
  }
}

pub spec fn Store.has(self, number: Int) -> Bool {
  0 <= number < @items.size and @items[number] is not none
}

pub fn Store.new() -> Store {
  claim result.is_valid() and result.items.size == 0 and result.size == 0

  Store {
    records: [],
    terms: List.filled(1 + row_size, 0),
    weights: List.filled(1 + row_size, 0.0),
    vacant: Map(),
    long_sizes: Map(),
    buckets: [Bucket {}],
    spilled: Map(),
    size: 0,
    bulk: 0,
    waste: 0,
  }
}

internal fn Store.id_of(self, number: Number) -> Int {
  proved require @is_valid()
  claim if @items.get(number) is some(some(item)) { result == item.id }

  @records[number].id
}

// Returns the start and the size of the item's run.
inline fn Store.run_of(self, number: Number) -> (Size, Size) {
  record = @records[number]
  size = record.short_size()
  (record.start(), if size < long { size } else { @long_size_of(number) })
}

fn Store.long_size_of(self, number: Number) -> Size { @long_sizes[number] }

internal inline fn Store.terms_of(self, number: Number) -> [TermId] {
  proved require @is_valid()
  claim if @items.get(number) is some(some(item)) { result == item.weights.terms }

  (start, size) = @run_of(number)
  @terms[start..start + size]
}

internal inline fn Store.weights_of(self, number: Number) -> [Weight] {
  proved require @is_valid()
  claim if @items.get(number) is some(some(item)) { identical(result, item.weights.values) }

  (start, size) = @run_of(number)
  @weights[start..start + size]
}

// Returns the item's weight for a term, or 0 if it has none. It compares a row of terms at once.
internal inline fn Store.weight_or_zero(self, number: Number, term: TermId) -> F64 {
  proved require @is_valid()
  claim if @items.get(number) is some(some(item)) {
    identical(result, F64(item.weights.get(term) else 0.0))
  }

  (start, size) = @run_of(number)
  var at = 0
  while at < size {
    invariant at >= 0 and every k in start..start + min(at, size) { @terms[k] != term }

    row = @terms[start + at..][..row_size]
    lane = masks.bitmask_x16(k => row[k] == term).trailing_zeros()
    at += lane
    if lane < row_size { break }
  }

  @weights[if at < size { start + at } else { 0 }]
}

pub fn Store.prefetch_record(self, number: Number) { @records.prefetch(number) }

// Starts loading the item's terms and weights, or at least the first of them.
pub inline fn Store.prefetch_terms(self, number: Number) {
  (start, size) = @run_of(number)
  last = start + size - 1
  @terms.prefetch(start)
  @terms.prefetch(start + row_size - 1)
  @weights.prefetch(start)
  @weights.prefetch(min(start + 8, last))
  @weights.prefetch(min(start + 16, last))
}

// Returns the id's bucket and its tag.
fn home_of(id: Int, bucket_count: Size) -> (Int, u8) {
  claim never panics
  claim result.1 != 0 and if bucket_count > 0 { 0 <= result.0 < bucket_count }

  mixed = u64.wrap(id) *% 0x9e37_79b9_7f4a_7c15
  hash = (mixed ^ (mixed >> 32)) *% 0xd6e8_feb8_6659_fd93
  (Int(hash.mul_high(u64(bucket_count))), max(u8.wrap(hash >> 24), 1))
}

inline fn Bucket.places_tagged(self, tag: u8) -> u16 {
  claim every at in 0..16 {
    has_bit(result, at) == (at < bucket_size and @tags[at] == tag)
  }

  masks.bitmask_x16(at => @tags[at] == tag) & ((1 << bucket_size) - 1)
}

pub fn Store.prefetch_id(self, id: Int) { @buckets.prefetch(home_of(id, @buckets.size).0) }

internal fn Store.find(self, id: Int) -> Number? {
  proved require @is_valid()
  claim if result is some(number) { has_id(@items, number, id) } else { lacks_id(@items, id) }

  (home, tag) = home_of(id, @buckets.size)
  bucket = @buckets[home]
  var places = bucket.places_tagged(tag)
  while places != 0 {
    invariant every at in 0..bucket_size {
      if bucket.tags[at] == tag {
        has_bit(places, at) or not has_id(@items, bucket.numbers[at], id)
      }
    }

    number = bucket.numbers[places.trailing_zeros()]
    if @id_of(number) == id { return number }
    places &= places - 1
  }

  if bucket.tags[has_spilled] == 0 { none } else { try @spilled.get(id) }
}

// Adds an item whose id isn't in the store.
internal inline fn Store.add(edit self, id: Int, given: [(TermId, Weight)]) -> Number {
  proved require @is_valid() and lacks_id(@items, id)
  claim @is_valid() and result == old @items.size and @size == old @size + 1
  claim identical(@items, old @items + [some(Stored { id, weights: weights_from(given) })])

  if @size >= @buckets.size * ids_per_bucket { @grow() }
  number = Number(@records.size)
  @add_run(id, given)
  place(edit @buckets, edit @spilled, @items, id, number)
  @size += 1
  @bulk += 1 + given.size
  number
}

pub spec fn weights_from(given: [(TermId, Weight)]) -> Weights {
  Weights { terms: given.map(each => each.0), values: given.map(each => each.1) }
}

inline fn Store.add_run(edit self, id: Int, given: [(TermId, Weight)]) {
  proved require @has_valid_runs()
  claim @has_valid_runs()
  claim identical(@items, old @items + [some(Stored { id, weights: weights_from(given) })])

  size = given.size
  start = @room_for(size)
  spec (terms_before, weights_before) = (@terms, @weights)
  fill(edit @terms[start..start + size], edit @weights[start..start + size], given)
  if size >= long { @long_sizes[Number(@records.size)] = size }
  @records.push(Record.new(id, start, size))
  @items = proof_only(@items + [some(Stored { id, weights: weights_from(given) })])
}

inline fn fill(edit terms: [TermId], edit weights: [Weight], given: [(TermId, Weight)]) {
  require terms.size == given.size, weights.size == given.size
  claim every at in 0..given.size {
    terms[at] == given[at].0 and identical(weights[at], given[at].1)
  }

  for at in 0..given.size { (terms[at], weights[at]) = given[at] }
}

// Returns the start of a run that no item has, and that's no longer listed as vacant.
fn Store.room_for(edit self, size: Size) -> Size {
  proved require @has_valid_runs()
  claim @has_valid_runs() and is_unused(result, size, @items, @records, @terms.size)
  claim is_apart_from_vacancies(result, size, @vacant)

  if edit @vacant.get(size) is some(starts) and starts.pop() is some(start) { return start }
  start = @terms.size - row_size
  @terms.grow_by(size, 0)
  @weights.grow_by(size, 0.0)
  start
}

fn place(
  edit buckets: [Bucket],
  edit spilled: Map<Int, Number>,
  items: ProofOnly<List<Stored?>>,
  id: Int,
  number: Number,
) {
  proved require has_placed(buckets, spilled, items, number) and has_id(items, number, id)
  proved require has_no_id_twice(items)
  claim has_placed(buckets, spilled, items, Int(number) + 1)

  (home, tag) = home_of(id, buckets.size)
  edit bucket = buckets[home]
  at = bucket.places_tagged(0).trailing_zeros()
  if at < bucket_size {
    (bucket.tags[at], bucket.numbers[at]) = (tag, number)
  } else {
    bucket.tags[has_spilled] = 1
    spilled[id] = number
  }
}

fn Store.grow(edit self) {
  proved require @is_valid()
  claim @is_valid()

  @buckets = List.filled(@buckets.size * 2, Bucket {})
  @spilled.clear()
  for number, record in @records {
    invariant has_placed(@buckets, @spilled, @items, number)

    if @records.get(number + 16) is some(later) { @prefetch_id(later.id) }
    if not record.is_removed() {
      place(edit @buckets, edit @spilled, @items, record.id, Number(number))
    }
  }
}

// Removes an item that's in the store.
internal fn Store.remove(edit self, number: Number) {
  proved require @is_valid() and @has(number)
  claim @is_valid() and @size == old @size - 1
  claim identical(@items, (old @items).with_item_at(number, none))

  unplace(edit @buckets, edit @spilled, @items, @id_of(number), number)
  size = @vacate(number)
  @size -= 1
  @bulk -= 1 + size
  @waste += 1 + size
}

inline fn unplace(
  edit buckets: [Bucket],
  edit spilled: Map<Int, Number>,
  items: ProofOnly<List<Stored?>>,
  id: Int,
  number: Number,
) {
  proved require has_placed(buckets, spilled, items, items.size) and has_id(items, number, id)
  proved require has_no_id_twice(items)
  claim has_placed(buckets, spilled, items.with_item_at(number, none), items.size)

  edit bucket = buckets[home_of(id, buckets.size).0]
  if bucket.tags[has_spilled] == 0 or spilled.swap_remove(id) is none { bucket.clear(number) }
}

inline fn Bucket.clear(edit self, number: Number) {
  claim @numbers == old @numbers
  claim every at in 0..16 {
    @tags[at] == if at < bucket_size and @numbers[at] == number { 0 } else { (old @tags)[at] }
  }

  for at in 0..bucket_size {
    @tags[at] = if @numbers[at] == number { 0 } else { @tags[at] }
  }
}

// Frees the item's run, and returns its size.
inline fn Store.vacate(edit self, number: Number) -> Size {
  proved require @has_valid_runs() and @has(number)
  claim @has_valid_runs() and identical(@items, (old @items).with_item_at(number, none))

  (start, size) = @run_of(number)
  @vacant.get_or_insert(size, []).push(start)
  @records[number].run |= removed_bit
  @items = proof_only(@items.with_item_at(number, none))
  size
}

// Returns every number, even a removed item's. Items of about one size stay in order of arrival.
internal fn Store.shortest_first(self) -> List<Number> {
  proved require @is_valid()
  claim result.all_distinct(number => number) and every number in result { number < @items.size }
  claim every number in 0..@items.size {
    any each in result { each == number }
  }

  var numbers = List.filled_by(@records.size, at => Number(at))
  numbers.sort_by_int(number => u64(@records[number].short_size() / few_terms).bit_width())
  numbers
}

// Says whether enough has been removed to pay for building the index again.
pub fn Store.is_wasteful(self) -> Bool { @size == 0 or @waste > @bulk / 2 + tolerated_waste }
