// Remembers the best places for each way of starting that many places share. Nothing outscores a
// spelling that starts with what was typed, so that settles about half of all keystrokes.
//
// After its first letter, a start is known only by its tags, so what's found here has to be
// checked.

part proofs/starts

import parallel
import ./addresses { Addresses }
import ./letters { Letter }
import ./model { is_same }
import ./shortlist { Candidate, Shortlist }
import ./spellings { Spellings, mask_size, places_rise, tag_count, tag_of }

// This is the length of a search's list, unless its caller says otherwise.
pub const leader_count = 8

// Longer starts are left to the sieve.
const longest = 24

// A hash of the start, above its size. That's never 0, which marks a free slot.
type Key = u64

fn first_key(code_point: u32) -> Key {
  claim size_in(result) == 1

  next_key(u64(code_point) << 8, 0)
}

inline fn next_key(key: Key, tag: u8) -> Key {
  claim size_in(key) > longest or size_in(result) == size_in(key) + 1

  hash = (key.rotate_left(32) ^ tag) *% 0x9e37_79b9_7f4a_7c15
  (hash & ~u64(0xff)) | ((key & 0xff) + 1)
}

// They have the same first letter, and then the same tags, for `size` letters in all.
pub spec fn share_start(one: [Letter], other: [Letter], size: Int) -> Bool {
  1 <= size <= min(one.size, other.size)
    and is_same(one[0], other[0])
    and every at in 1..size { tag_of(one[at]) == tag_of(other[at]) }
}

// How a spelling ranks among those that score alike, when its first `size` letters are typed.
pub spec fn as_start(spellings: Spellings, spelling: Size, size: Int) -> Candidate {
  record = spellings.at(spelling)
  Candidate {
    place: record.owner.place,
    spelling,
    fit: if record.letters.size == size { record.owner.exact_fit } else { :partial },
    score: 0,
  }
}

// They're the best of the spellings that share their start, in order and with no place twice.
pub spec fn are_leaders(leaders: [Int], spellings: Spellings, size: Int) -> Bool {
  opaque

  claim if result {
    leaders.size == leader_count and every leader in leaders { spellings.has(leader) }
  }

  leaders.size == leader_count
    and (every leader in leaders { spellings.has(leader) })
    and (every j in 0..leader_count, i in 0..j {
      as_start(spellings, leaders[i], size).outranks(as_start(spellings, leaders[j], size))
        and spellings.at(leaders[i]).owner.place != spellings.at(leaders[j]).owner.place
    })
    and every other: Size {
      if spellings.has(other)
          and share_start(spellings.at(leaders[0]).letters, spellings.at(other).letters, size) {
        is_led(leaders, spellings, other, size)
      }
    }
}

// The spelling's place has a leader that's at least as good, or all of the leaders are better.
pub spec fn is_led(leaders: [Int], spellings: Spellings, spelling: Size, size: Int) -> Bool {
  require every leader in leaders { spellings.has(leader) }

  led = as_start(spellings, spelling, size)
  (any leader in leaders {
    spellings.at(leader).owner.place == led.place
      and not led.outranks(as_start(spellings, leader, size))
  }) or every leader in leaders { as_start(spellings, leader, size).outranks(led) }
}

data Start { key: Key, leaders: [Int; leader_count] }

// A hash table. Each slot has a key, and `leader_count` addresses in `leaders`.
pub type Starts { keys: List<Key>, leaders: Addresses }
  claim @leaders.size == @keys.size * leader_count and @keys.has(0)

// A key may stand for more than one start, but each slot's leaders are right for a start of theirs.
pub spec fn Starts.is_for(self, spellings: Spellings) -> Bool {
  opaque

  is_table(@keys, @leaders.items, spellings)
}

// The lists have each spelling's address and first letter, in order.
pub spec fn are_listed(addresses: [Size], first_letters: [u32], spellings: Spellings) -> Bool {
  addresses.size == first_letters.size
    and rises(addresses)
    and (every at, address in addresses {
      spellings.has(address) and first_letters[at] == spellings.at(address).letters[0].code_point()
    })
    and every spelling: Size {
      if spellings.has(spelling) { addresses.has(spelling) }
    }
}

pub fn Starts.new(spellings: Spellings, addresses: [Size], first_letters: [u32]) -> Starts {
  proved require are_listed(addresses, first_letters, spellings)
  claim result.is_for(spellings)

  found = starts_by_family(spellings, addresses, first_letters)
  slots = found.sum(family => family.size) * 3 / 2 + 1
  var keys = List.filled(slots, Key(0)), leaders = List.filled(slots * leader_count, 0)
  for number, family in found {
    invariant keys.count(key => key == 0) >= slots - found[..number].sum(starts => starts.size)

    for done, start in family {
      invariant keys.count(key => key == 0)
        >= slots - found[..number].sum(starts => starts.size) - done

      insert(edit keys, edit leaders, start, proof_only(spellings))
    }
  }

  Starts { keys, leaders: Addresses(leaders) }
}

// A family is the spellings that have one first letter. Each gets a run of one list.
fn starts_by_family(
  spellings: Spellings,
  addresses: [Size],
  first_letters: [u32],
) -> List<List<Start>> {
  proved require are_listed(addresses, first_letters, spellings)
  claim every starts in result { are_right(starts, spellings) }

  (numbers, family_letters) = number_families(first_letters)
  var members = List<Size>.filled(addresses.size, 0)
  var bounds = List.filled(family_letters.size + 1, 0)
  sort_by_key(edit members, edit bounds, addresses, numbers)

  spec sorted = members
  parallel.map_parts(edit members, bounds, (number, edit family) => {
    invariant every at in bounds[number]..members.size { members[at] == sorted[at] }

    prove family == sorted[bounds[number]..bounds[number + 1]]
    proof first_family(addresses, first_letters, numbers, family_letters, u32(number), spellings)
    var finder = Finder {}
    finder.explore(spellings, edit family, first_key(family_letters[number]), 1)
    take finder.found
  })
}

// Returns each spelling's family's number, and each family's letter.
fn number_families(first_letters: [u32]) -> (List<u32>, List<u32>) {
  claim are_numbered(first_letters, result.0, result.1)

  var known = Map<u32, u32>(), numbers = List<u32>(), family_letters = List<u32>()
  numbers.reserve_exact(first_letters.size)
  for letter in first_letters {
    invariant every other, number in known { family_letters.get(Int(number)) == other }

    number = known.get_or_insert(letter, u32(family_letters.size))
    if number == family_letters.size { family_letters.push(letter) }
    numbers.push(number)
  }

  (numbers, family_letters)
}

inline fn insert(
  edit keys: [Key],
  edit leaders: [Int],
  start: Start,
  spellings: ProofOnly<Spellings>,
) {
  proved require keys.count(key => key == 0) > 0
    and is_table(keys, leaders, spellings)
    and are_leaders(start.leaders, spellings, size_in(start.key))
  claim is_table(keys, leaders, spellings)
    and keys.count(key => key == 0) >= (old keys).count(key => key == 0) - 1

  slot = slot_for(keys, start.key)
  keys[slot] = start.key
  leaders.chunk(slot, leader_count).copy_from(start.leaders)
}

inline fn home_slot(keys: [Key], key: Key) -> Size {
  claim result < max(keys.size, 1)

  Int(key.mul_high(u64(keys.size)))
}

// Returns the slot that has the key, or else a free one.
fn slot_for(keys: [Key], key: Key) -> Size {
  proved require keys.has(0)
  claim result < keys.size
  claim terminates

  spec free = keys.find(0) else 0
  var slot = home_slot(keys, key)
  while keys[slot] != key and keys[slot] != 0 {
    decreases if slot <= free { free - slot } else { keys.size + free - slot }

    slot = if slot + 1 == keys.size { 0 } else { slot + 1 }
  }

  slot
}

// Returns the spellings that lead the ranking, in order, provided that each is a perfect match.
pub fn Starts.leaders_for(
  self,
  query: [Letter],
  spellings: ProofOnly<Spellings>,
) -> [Int; leader_count]? {
  proved require @is_for(spellings)
  claim if result is some(leaders) {
    query.size < mask_size and are_leaders(leaders, spellings, query.size)
  }

  if not (1 <= query.size <= longest) { return none }

  var key = first_key(query[0].code_point())
  for at in 1..query.size {
    invariant size_in(key) == at

    key = next_key(key, tag_of(query[at]))
  }

  @leaders.prefetch(home_slot(@keys, key) * leader_count)
  slot = slot_for(@keys, key)
  if @keys[slot] != key { return none }

  var leaders = [0; leader_count]
  for rank in 0..leader_count { leaders[rank] = @leaders.get(slot * leader_count + rank) }

  leaders
}

// Apart from `found`, its lists are only kept to reuse their memory.
type Finder { found: List<Start> = [], next_tags: List<u32> = [], unsorted: List<Size> = [] }

// Stands for the tag after a spelling's last.
const ended: u8 = tag_count

// Finds the leaders of `members`, which share their first `size` letters, and then those of each
// longer start.
fn Finder.explore(edit self, spellings: Spellings, edit members: [Size], key: Key, size: Size) {
  proved require is_family(members, spellings, size)
    and size_in(key) == size
    and are_right(@found, spellings)
  claim are_right(@found, spellings)
  decreases max(longest + 1 - size, 0)

  if members.size < leader_count or size > longest { return }

  var shortlist = first_places(spellings, members, proof_only(size))
  if shortlist.ranked.size < leader_count { return }

  spec family = members
  spec tags = next_tags_of(family, spellings, size)
  bounds = @sort_by_tag(spellings, edit members, size)
  proof members_with_key(family, tags, u32(ended), 0, family.size)
  prove members[bounds[Int(ended)]..] == with_key(family, tags, u32(ended), 0, family.size)
  @found.push(Start {
    key,
    leaders: leaders_of(
      shortlist,
      members[bounds[Int(ended)]..],
      spellings,
      proof_only(family),
      proof_only(size),
    ),
  })

  spec sorted = members
  for tag in 0..tag_count {
    invariant are_right(@found, spellings)
      and every at in bounds[tag]..members.size { members[at] == sorted[at] }

    if bounds[tag + 1] - bounds[tag] < leader_count { continue }

    proof next_family(family, spellings, size, u32(tag))
    @explore(
      spellings,
      edit members[bounds[tag]..bounds[tag + 1]],
      next_key(key, u8(tag)),
      size + 1,
    )
  }
}

// Lists the first few places among the members, as if none of them were typed in full.
inline fn first_places(spellings: Spellings, members: [Size], size: ProofOnly<Size>) -> Shortlist {
  proved require is_family(members, spellings, size)
  claim result.limit == leader_count
  claim every kept in result.ranked {
    members.has(kept.spelling) and kept == as_start(spellings, kept.spelling, 0)
  }

  claim every spelling in members { result.accounts_for(as_start(spellings, spelling, 0)) }

  var shortlist = Shortlist(leader_count)
  for at, spelling in members {
    if shortlist.ranked.size == leader_count {
      prove every later in at..members.size, kept in shortlist.ranked {
        kept.outranks(as_start(spellings, members[later], 0))
      } by {
        places_rise(spellings, kept.spelling, members[later])
      }

      break
    }

    place = spellings.owner(spelling).place
    shortlist.offer(Candidate { place, spelling, fit: :partial, score: 0 })
  }

  shortlist
}

// Adds the members that are `whole` to the first places.
inline fn leaders_of(
  take first: Shortlist,
  whole: [Size],
  spellings: Spellings,
  members: ProofOnly<List<Size>>,
  size: ProofOnly<Size>,
) -> [Int; leader_count] {
  proved require is_family(members, spellings, size)
    and first.ranked.size == leader_count
    and first.limit == leader_count
  proved require every kept in first.ranked {
    members.has(kept.spelling) and kept == as_start(spellings, kept.spelling, 0)
  }

  proved require every spelling in members { first.accounts_for(as_start(spellings, spelling, 0)) }
  proved require every spelling in whole {
    members.has(spelling) and spellings.at(spelling).letters.size == size
  }

  proved require every spelling in members {
    whole.has(spelling) or spellings.at(spelling).letters.size != size
  }

  claim are_leaders(result, spellings, size)

  var shortlist = first
  for at, spelling in whole {
    invariant shortlist.ranked.size == leader_count and shortlist.limit == leader_count
    invariant every kept in shortlist.ranked {
      members.has(kept.spelling)
        and (kept == as_start(spellings, kept.spelling, 0)
          or kept == as_start(spellings, kept.spelling, size))
    }

    invariant every member in members { shortlist.accounts_for(as_start(spellings, member, 0)) }
    invariant every done in 0..at {
      shortlist.accounts_for(as_start(spellings, whole[done], size))
    }

    owner = spellings.owner(spelling)
    shortlist.offer(Candidate { place: owner.place, spelling, fit: owner.exact_fit, score: 0 })
  }

  var leaders = [0; leader_count]
  for rank, leader in shortlist.ranked { leaders[rank] = leader.spelling }

  proof list_leads(shortlist, leaders, members, spellings, size)
  leaders
}

// Sorts by the tag at `position`, keeping the order of equal ones, and returns where each tag
// begins.
fn Finder.sort_by_tag(
  edit self,
  spellings: Spellings,
  edit members: [Size],
  position: Size,
) -> [Int; tag_count + 1] {
  proved require position < mask_size and every spelling in members { spellings.has(spelling) }
  spec tags = next_tags_of(old members, spellings, position)
  claim @found == old @found and is_sorted_by_key(members, result, old members, tags)

  @next_tags.grow_to(members.size, 0)
  for index, spelling in members {
    invariant every done in 0..index { @next_tags[done] == tags[done] }

    found = spellings.tags(spelling)
    @next_tags[index] = if position < found.size { found.at(position) } else { ended }
  }

  var bounds = [0; tag_count + 1]
  @unsorted.clear()
  @unsorted.extend(members)
  sort_by_key(edit members, edit bounds, @unsorted, @next_tags[..members.size])
  bounds
}

// Copies the members to `sorted` in order of their keys, keeping the order of equal ones. `bounds`
// goes from zeros to where each key begins.
inline fn sort_by_key(edit sorted: [Size], edit bounds: [Int], members: [Size], keys: [u32]) {
  proved require sorted.size == members.size
    and keys.size == members.size
    and 0 < bounds.size <= 1 << 32
  proved require (every key in keys { key < bounds.size }) and every bound in bounds { bound == 0 }
  claim is_sorted_by_key(sorted, bounds, members, keys)

  for index, key in keys {
    invariant every other, count in bounds {
      count == with_key(members, keys, u32(other), 0, index).size
    }

    bounds[Int(key)] += 1
  }

  proof one_more_below(members, keys, 0)
  for key in 1..bounds.size {
    invariant every other, bound in bounds {
      bound
        == if other < key {
          count_below(keys, other + 1)
        } else {
          with_key(members, keys, u32(other), 0, members.size).size
        }
    }

    bounds[key] += bounds[key - 1]
  }

  for index, member in reverse members {
    invariant every other, bound in bounds {
      is_placed(sorted, bound, members, keys, u32(other), index)
    }

    key = Int(keys[index])
    spec (before, was) = (sorted, bounds)
    bounds[key] -= 1
    sorted[bounds[key]] = member
    prove every other, bound in bounds {
      is_placed(sorted, bound, members, keys, u32(other), index)
    } by {
      places_one(before, sorted, was[other], was[key] - 1, members, keys, u32(other), index)
    }
  }
}
