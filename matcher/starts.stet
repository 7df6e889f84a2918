// Remembers the best places for each way of starting that many places share. Nothing outscores a
// spelling that starts with what was typed, so that settles about half of all keystrokes.
//
// After its first letter, a start is known only by its tags, so what's found here has to be
// checked.

import parallel
import ./addresses { Addresses }
import ./letters { Letter }
import ./shortlist { Candidate, Shortlist }
import ./spellings { Spellings, tag_count, tag_of }

// This is the length of a search's list, unless its caller says otherwise.
pub const leader_count = 8

// Longer starts are left to the sieve.
const longest = 24

// A hash of the start, above its size. That's never 0, which marks a free slot.
type Key = u64

fn first_key(code_point: u32) -> Key { next_key(u64(code_point) << 8, 0) }

inline fn next_key(key: Key, tag: u8) -> Key {
  hash = (key.rotate_left(32) ^ tag) *% 0x9e37_79b9_7f4a_7c15
  (hash & ~u64(0xff)) | ((key & 0xff) + 1)
}

data Start { key: Key, leaders: [Int; leader_count] }

// A hash table. Each slot has a key, and `leader_count` addresses in `leaders`.
pub type Starts { keys: List<Key>, leaders: Addresses }

// Each spelling has an address and a first letter, in order of place.
pub fn Starts.new(spellings: Spellings, addresses: [Size], first_letters: [u32]) -> Starts {
  var family_sizes = Map<u32, Int>()
  for letter in first_letters { family_sizes.increment(letter) }

  // Each first letter gets a run of `members`, and its size becomes where its next member goes.
  var bounds: List<Int> = [0]
  for _, edit size in family_sizes {
    start = bounds[bounds.size - 1]
    bounds.push(start + size)
    size = start
  }

  var members = List<Size>.filled(addresses.size, 0)
  for index, letter in first_letters {
    edit next = family_sizes.get(letter) else panic("it was counted")
    members[next] = addresses[index]
    next += 1
  }

  family_letters = family_sizes.keys()
  found = parallel.map_parts(edit members, bounds, (number, edit family) => {
    var finder = Finder {}
    finder.explore(spellings, edit family, first_key(family_letters[number]), 1)
    take finder.found
  })

  slots = found.sum(family => family.size) * 3 / 2 + 1
  var keys = List.filled(slots, Key(0)), leaders = List.filled(slots * leader_count, 0)
  for family in found {
    for start in family {
      slot = slot_for(keys, start.key)
      keys[slot] = start.key
      leaders.chunk(slot, leader_count).copy_from(start.leaders)
    }
  }

  Starts { keys, leaders: Addresses(leaders) }
}

inline fn home_slot(keys: [Key], key: Key) -> Size { Int(key.mul_high(u64(keys.size))) }

// Returns the slot that has the key, or else a free one.
fn slot_for(keys: [Key], key: Key) -> Size {
  var slot = home_slot(keys, key)
  while keys[slot] != key and keys[slot] != 0 {
    slot = if slot + 1 == keys.size { 0 } else { slot + 1 }
  }

  slot
}

// Returns the spellings that lead the ranking, in order, provided that each is a perfect match.
pub fn Starts.leaders_for(self, query: [Letter]) -> [Size; leader_count]? {
  if not (1 <= query.size <= longest) { return none }

  var key = first_key(query[0].code_point())
  for letter in query[1..] { key = next_key(key, tag_of(letter)) }
  @leaders.prefetch(home_slot(@keys, key) * leader_count)
  slot = slot_for(@keys, key)
  if @keys[slot] != key { return none }

  var leaders: [Size; leader_count] = [0; leader_count]
  for rank in 0..leader_count { leaders[rank] = @leaders.get(slot * leader_count + rank) }
  leaders
}

// Apart from `found`, its lists are only kept to reuse their memory.
type Finder { found: List<Start> = [], next_tags: List<u8> = [], unsorted: List<Size> = [] }

// Stands for the tag after a spelling's last.
const ended: u8 = tag_count

// Finds the leaders of `members`, which rise and share their first `size` letters, and then those
// of each longer start.
fn Finder.explore(edit self, spellings: Spellings, edit members: [Size], key: Key, size: Size) {
  if members.size < leader_count or size > longest { return }

  var shortlist = Shortlist(leader_count)
  for spelling in members {
    shortlist.offer(Candidate {
      place: spellings.owner(spelling).place,
      spelling,
      fit: :partial,
      score: 0,
    })

    if shortlist.ranked.size == leader_count { break }
  }

  if shortlist.ranked.size < leader_count { return }

  bounds = @sort_by_tag(spellings, edit members, size)
  for spelling in members[bounds[Int(ended)]..] {
    owner = spellings.owner(spelling)
    shortlist.offer(Candidate { place: owner.place, spelling, fit: owner.exact_fit, score: 0 })
  }

  var leaders = [0; leader_count]
  for rank, leader in shortlist.ranked { leaders[rank] = leader.spelling }
  @found.push(Start { key, leaders })

  for tag in 0..tag_count {
    if bounds[tag + 1] - bounds[tag] < leader_count { continue }

    // allow(may-not-terminate): each call adds one to `size`, which stops at `longest`.
    @explore(
      spellings,
      edit members[bounds[tag]..bounds[tag + 1]],
      next_key(key, u8(tag)),
      size + 1,
    )
  }
}

// Sorts by the tag at `position`, keeping the order of equal ones, and returns where each tag
// begins.
fn Finder.sort_by_tag(
  edit self,
  spellings: Spellings,
  edit members: [Size],
  position: Size,
) -> [Size; tag_count + 1] {
  var bounds: [Size; tag_count + 1] = [0; tag_count + 1]
  @next_tags.grow_to(members.size, 0)
  for index, spelling in members {
    tags = spellings.tags(spelling)
    @next_tags[index] = if position < tags.size { tags.at(position) } else { ended }
  }

  for tag in @next_tags[..members.size] { bounds[Int(tag)] += 1 }
  for tag in 1..=tag_count { bounds[tag] += bounds[tag - 1] }

  @unsorted.clear()
  @unsorted.extend(members)
  for index, spelling in reverse @unsorted {
    tag = Int(@next_tags[index])
    bounds[tag] -= 1
    members[bounds[tag]] = spelling
  }

  bounds
}
