part of store

// Each item's terms and weights are in a run of its own.
spec fn Store.has_valid_runs(self) -> Bool {
  has_records(@records, @long_sizes, @items)
    and has_runs(@items, @records, @terms, @weights)
    and has_separate_runs(@items, @records)
    and has_vacancies(@vacant, @items, @records, @terms.size)
}

spec fn has_records(records: [Record], long_sizes: Map<Number, Size>, items: [Stored?]) -> Bool {
  records.size == items.size and every number, record in records {
    record.is_removed() == (items[number] is none)
      and if items[number] is some(item) {
        size = item.weights.terms.size
        record.id == item.id
          and record.short_size() == min(size, long)
          and (size < long
            or (Number.of(number) is some(key)
              and long_sizes.get(key) is some(kept)
              and kept == size))
      }
  }
}

spec fn is_inside(start: Int, size: Int, list_size: Int) -> Bool {
  1 <= start and start + size + row_size <= list_size
}

spec fn are_apart(start: Int, size: Int, other_start: Int, other_size: Int) -> Bool {
  size == 0 or other_size == 0 or start + size <= other_start or other_start + other_size <= start
}

spec fn has_runs(items: [Stored?], records: [Record], terms: [TermId], weights: [Weight]) -> Bool {
  require records.size == items.size

  terms.size == weights.size
    and terms.size > row_size
    and identical(F64(weights[0]), 0.0)
    and every number, each in items {
      if each is some(item) { is_at(item.weights, records[number].start(), terms, weights) }
    }
}

spec fn is_at(run: Weights, start: Int, terms: [TermId], weights: [Weight]) -> Bool {
  require terms.size == weights.size

  is_inside(start, run.terms.size, terms.size)
    and terms[start..start + run.terms.size] == run.terms
    and identical(weights[start..start + run.terms.size], run.values)
}

spec fn has_separate_runs(items: [Stored?], records: [Record]) -> Bool {
  require records.size == items.size

  every a in 0..items.size {
    every b in 0..items.size {
      if a != b and items[a] is some(one) and items[b] is some(other) {
        are_apart(
          records[a].start(),
          one.weights.terms.size,
          records[b].start(),
          other.weights.terms.size,
        )
      }
    }
  }
}

spec fn is_unused(
  start: Int,
  size: Int,
  items: [Stored?],
  records: [Record],
  list_size: Int,
) -> Bool {
  require records.size == items.size

  is_inside(start, size, list_size) and every number, each in items {
    if each is some(item) {
      are_apart(start, size, records[number].start(), item.weights.terms.size)
    }
  }
}

spec fn is_apart_from_vacancies(start: Int, size: Int, vacant: Map<Int, List<Size>>) -> Bool {
  every other_size, starts in vacant {
    every other in starts { are_apart(start, size, other, other_size) }
  }
}

spec fn has_vacancies(
  vacant: Map<Int, List<Size>>,
  items: [Stored?],
  records: [Record],
  list_size: Int,
) -> Bool {
  require records.size == items.size

  every size, starts in vacant {
    every at, start in starts {
      is_unused(start, size, items, records, list_size) and every other_size, others in vacant {
        every other_at, other in others {
          (size == other_size and at == other_at) or are_apart(start, size, other, other_size)
        }
      }
    }
  }
}

// The buckets and the Map have just the items below `count`, each in one place, where `find` looks.
spec fn has_placed(
  buckets: [Bucket],
  spilled: Map<Int, Number>,
  items: [Stored?],
  count: Int,
) -> Bool {
  0 < buckets.size <= 1 << 48
    and count <= items.size
    and (every home, bucket in buckets {
      every at in 0..bucket_size {
        number = bucket.numbers[at]
        bucket.tags[at] == 0
          or (number < count
            and items[number] is some(item)
            and home_of(item.id, buckets.size).0 == home
            and not spilled.has(item.id))
      }
    })
    and (every id, number in spilled {
      number < count
        and has_id(items, number, id)
        and buckets[home_of(id, buckets.size).0].tags[has_spilled] != 0
    })
    and every number in 0..count {
      if items[number] is some(item) {
        (home, tag) = home_of(item.id, buckets.size)
        spilled.has(item.id) or any at in 0..bucket_size {
          buckets[home].tags[at] == tag and buckets[home].numbers[at] == number
        }
      }
    }
}
