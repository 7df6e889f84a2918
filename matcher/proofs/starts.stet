// The terms and lemmas for sorting spellings into families, and for finding each one's leaders.

part of starts

spec fn size_in(key: Key) -> Int { Int(key & 0xff) }

spec fn are_right(starts: [Start], spellings: Spellings) -> Bool {
  every start in starts { are_leaders(start.leaders, spellings, size_in(start.key)) }
}

spec fn is_table(keys: [Key], leaders: [Int], spellings: Spellings) -> Bool {
  leaders.size == keys.size * leader_count
    and (every leader in leaders { 0 <= leader <= 1 << 56 })
    and every slot, key in keys {
      key == 0
        or are_leaders(
          leaders[slot * leader_count..(slot + 1) * leader_count],
          spellings,
          size_in(key),
        )
    }
}

spec fn rises(members: [Size]) -> Bool {
  every j in 0..members.size, i in 0..j { members[i] < members[j] }
}

// They're all of the spellings that share some start of this size, in order.
spec fn is_family(members: [Size], spellings: Spellings, size: Int) -> Bool {
  opaque

  claim if result {
    rises(members) and every member in members {
      spellings.has(member) and spellings.at(member).letters.size >= size
    }
  }

  rises(members)
    and (members.size == 0
      or ((every member in members {
        spellings.has(member)
          and share_start(spellings.at(members[0]).letters, spellings.at(member).letters, size)
      })
        and every other: Size {
          if spellings.has(other)
              and share_start(spellings.at(members[0]).letters, spellings.at(other).letters, size) {
            members.has(other)
          }
        }))
}

// Those of `members[first..last]` that have this key at their own index.
spec fn with_key(members: [Size], keys: [u32], key: u32, first: Int, last: Int) -> [Size] {
  decreases max(last - first, 0)

  if not (0 <= first < last <= min(members.size, keys.size)) { return [] }
  earlier = with_key(members, keys, key, first, last - 1)
  if keys[last - 1] == key { earlier + [members[last - 1]] } else { earlier }
}

proof fn members_with_key(members: [Size], keys: [u32], key: u32, first: Int, last: Int) {
  require 0 <= first <= last <= members.size, keys.size == members.size, rises(members)

  spec chosen = with_key(members, keys, key, first, last)
  claim rises(chosen) and every member in chosen {
    any at in first..last { members[at] == member and keys[at] == key }
  }

  claim every at in first..last { keys[at] != key or chosen.has(members[at]) }

  decreases last - first

  if first < last { members_with_key(members, keys, key, first, last - 1) }
}

spec fn are_numbered(first_letters: [u32], numbers: [u32], family_letters: [u32]) -> Bool {
  numbers.size == first_letters.size
    and family_letters.size < 1 << 32
    and (every at, number in numbers {
      number < family_letters.size and family_letters[Int(number)] == first_letters[at]
    })
    and every j in 0..family_letters.size, i in 0..j { family_letters[i] != family_letters[j] }
}

proof fn first_family(
  addresses: [Size],
  first_letters: [u32],
  numbers: [u32],
  family_letters: [u32],
  number: u32,
  spellings: Spellings,
) {
  require are_listed(addresses, first_letters, spellings),
    are_numbered(first_letters, numbers, family_letters)
  claim is_family(with_key(addresses, numbers, number, 0, addresses.size), spellings, 1)

  members_with_key(addresses, numbers, number, 0, addresses.size)
}

spec fn next_tag(name: [Letter], position: Int) -> u32 {
  if 0 <= position < name.size { u32(tag_of(name[position])) } else { u32(ended) }
}

spec fn next_tags_of(members: [Size], spellings: Spellings, position: Int) -> [u32] {
  members.map(member => next_tag(spellings.at(member).letters, position))
}

proof fn next_family(family: [Size], spellings: Spellings, size: Size, tag: u32) {
  require is_family(family, spellings, size), tag < tag_count

  spec tags = next_tags_of(family, spellings, size)
  spec chosen = with_key(family, tags, tag, 0, family.size)
  claim is_family(chosen, spellings, size + 1)

  members_with_key(family, tags, tag, 0, family.size)
  if chosen.size > 0 {
    spec (start, longer) = (spellings.at(family[0]).letters, spellings.at(chosen[0]).letters)
    prove every member in chosen {
      spellings.has(member)
        and share_start(start, spellings.at(member).letters, size)
        and next_tag(spellings.at(member).letters, size) == tag
    }

    prove every other: Size {
      if spellings.has(other) and share_start(longer, spellings.at(other).letters, size + 1) {
        chosen.has(other)
      }
    } by {
      prove family.has(other)
    }
  }
}

proof fn list_leads(
  shortlist: Shortlist,
  leaders: [Int],
  members: [Size],
  spellings: Spellings,
  size: Size,
) {
  require is_family(members, spellings, size),
    shortlist.ranked.size == leader_count,
    leaders.size == leader_count
  require every rank, kept in shortlist.ranked {
    leaders[rank] == kept.spelling and members.has(kept.spelling)
  }

  require every kept in shortlist.ranked {
    kept == as_start(spellings, kept.spelling, 0)
      or kept == as_start(spellings, kept.spelling, size)
  }

  require every member in members { shortlist.accounts_for(as_start(spellings, member, size)) }
  claim are_leaders(leaders, spellings, size)

  prove every rank, leader in leaders {
    spellings.has(leader) and shortlist.ranked[rank] == as_start(spellings, leader, size)
  }

  prove every other: Size {
    if spellings.has(other)
        and share_start(spellings.at(leaders[0]).letters, spellings.at(other).letters, size) {
      is_led(leaders, spellings, other, size)
    }
  } by {
    prove share_start(spellings.at(members[0]).letters, spellings.at(other).letters, size)
    prove members.has(other) and shortlist.accounts_for(as_start(spellings, other, size))
  }
}

// A counting sort.

spec fn count_below(keys: [u32], key: Int) -> Int {
  claim 0 <= result <= keys.size
  claim if key <= 0 { result == 0 }
  claim if every other in keys { other < key } { result == keys.size }

  last = keys.last() else return 0
  count_below(keys[..keys.size - 1], key) + Int(last < key)
}

proof fn more_below(keys: [u32], low: Int, high: Int) {
  about count_below(keys, low), count_below(keys, high)
  claim if low <= high { count_below(keys, low) <= count_below(keys, high) }

  if keys.size > 0 { more_below(keys[..keys.size - 1], low, high) }
}

proof fn one_more_below(members: [Size], keys: [u32], key: u32) {
  require keys.size == members.size
  claim count_below(keys, key + 1)
    == count_below(keys, key) + with_key(members, keys, key, 0, members.size).size

  counts_split(members, keys, key, keys.size)
}

proof fn counts_split(members: [Size], keys: [u32], key: u32, last: Int) {
  require 0 <= last <= keys.size, keys.size == members.size
  claim count_below(keys[..last], key + 1)
    == count_below(keys[..last], key) + with_key(members, keys, key, 0, last).size

  if last > 0 { counts_split(members, keys, key, last - 1) }
}

// Each key has a run of `sorted`, which begins at its bound and holds its members in order.
spec fn is_sorted_by_key(sorted: [Size], bounds: [Int], members: [Size], keys: [u32]) -> Bool {
  sorted.size == keys.size and bounds.size <= 1 << 32 and every key, bound in bounds {
    bound == count_below(keys, key)
      and sorted[bound..count_below(keys, key + 1)]
        == with_key(members, keys, u32(key), 0, members.size)
  }
}

// Those of `members[index..]` that have this key fill the end of its range, from `bound` on.
spec fn is_placed(
  sorted: [Size],
  bound: Int,
  members: [Size],
  keys: [u32],
  key: u32,
  index: Int,
) -> Bool {
  earlier = with_key(members, keys, key, 0, index)
  bound == count_below(keys, key) + earlier.size
    and bound <= count_below(keys, key + 1) <= sorted.size
    and earlier + sorted[bound..count_below(keys, key + 1)]
      == with_key(members, keys, key, 0, members.size)
}

proof fn places_one(
  before: [Size],
  sorted: [Size],
  bound: Int,
  at: Int,
  members: [Size],
  keys: [u32],
  key: u32,
  index: Int,
) {
  require 0 <= index < members.size,
    keys.size == members.size,
    is_placed(before, bound, members, keys, key, index + 1)
  require count_below(keys, keys[index]) <= at < count_below(keys, keys[index] + 1),
    at < before.size,
    sorted == before.with_item_at(at, members[index])
  require key != keys[index] or at == bound - 1
  claim is_placed(sorted, bound - Int(key == keys[index]), members, keys, key, index)
}
