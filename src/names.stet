// Lists and hash tables of names, which take eight bytes for each short name.
//
// A name is a word of an input file, so it's never empty and has no spaces or control characters.

pub const max_short_size = 8

// A short name's key is its bytes, from the lowest. A long one's has 0 in the lowest byte, and
// above that where the name starts in `long`. A space follows each name there.
pub type NameList { keys: List<u64> = [], long: List<u8> = [] }

pub fn NameList.new() -> NameList { NameList {} }

pub fn NameList.size(self) -> Size { @keys.size }

inline fn is_long(key: u64) -> Bool { key & 0xff == 0 }

pub fn NameList.push(edit self, name: [u8]) {
  if name.size <= max_short_size {
    @keys.push(name.load_le64_padded())
  } else {
    @keys.push(u64(@long.size) << 8)
    @long.extend(name)
    @long.push(' ')
  }
}

pub fn NameList.reserve(edit self, more: Size) { @keys.reserve_exact(more) }

// `key` has the bytes of a short name.
pub inline fn NameList.push_short(edit self, key: u64) { @keys.push(key) }

// Keeps the first `count` names.
pub fn NameList.truncate(edit self, count: Size) {
  if @keys[count..].first_where(key => is_long(key)) is some(key) { @long.truncate(Int(key >> 8)) }
  @keys.truncate(count)
}

// Adds the names of `other` from number `first` up to `end`.
pub fn NameList.extend(edit self, other: NameList, first: Size, end: Size) {
  keys = other.keys[first..end]
  first_long = keys.find_where(key => is_long(key)) else return @keys.extend(keys)
  last_key = keys.last_where(key => is_long(key)) else keys[first_long]
  start = Int(keys[first_long] >> 8)
  offset = @long.size - start
  @long.extend(other.long[start..Int(last_key >> 8) + other.long_name(last_key).size + 1])
  for key in keys {
    @keys.push(if is_long(key) { u64(Int(key >> 8) + offset) << 8 } else { key })
  }
}

// Each name marks a bit that its hash picks, and only those that share one are really compared.
pub fn NameList.has_repeat(self) -> Bool {
  word_count = @keys.size / 4 + 1
  var once = List.filled(word_count, u64(0)), twice = List.filled(word_count, u64(0))
  for key in @keys {
    (at, bit) = mark_for(@hash(key), word_count)
    twice[at] |= once[at] & bit
    once[at] |= bit
  }

  var suspects = NameTable {}
  for key in @keys {
    (at, bit) = mark_for(@hash(key), word_count)
    if twice[at] & bit == 0 { continue }
    short = key.le_bytes()
    if not suspects.add(if is_long(key) { @long_name(key) } else { short[..short_size(key)] }) {
      return true
    }
  }

  false
}

// Returns the index here of each name in `wanted`. This goes through the whole list once.
pub fn NameList.find_all(self, wanted: NameTable) -> List<u32?> {
  var found: List<u32?> = List.filled(wanted.size(), none)
  if found.is_empty() { return found }
  for index in 0..@size() {
    if wanted.find_listed(self, index) is some(at) { found[at] = u32(index) }
  }

  found
}

inline fn mark_for(hash: u64, word_count: Size) -> (Size, u64) {
  (Size(hash.mul_high(u64(word_count))), u64(1) << Int(hash & 63))
}

inline fn short_size(key: u64) -> Size { (key.bit_width() + 7) / 8 }

fn NameList.long_name(self, key: u64) -> [u8] {
  rest = @long[Int(key >> 8)..]
  rest[..rest.find_or_end(' ')]
}

pub inline fn NameList.prefetch(self, index: Int) { @keys.prefetch(index) }

pub fn NameList.write(self, index: Int, edit out: List<u8>) {
  key = @keys[index]
  if is_long(key) {
    out.extend(@long_name(key))
  } else {
    end = out.size + short_size(key)
    out.put_le64(key)
    out.truncate(end)
  }
}

pub fn NameList.text(self, index: Int) -> Text {
  var bytes = List<u8>()
  @write(index, edit bytes)
  bytes.into_text() else panic("a name comes from a text")
}

inline fn mix(word: u64) -> u64 {
  factor: u64 = 0x9e37_79b9_7f4a_7c15
  word.mul_high(factor) ^ (word *% factor)
}

fn long_hash(name: [u8]) -> u64 {
  require name.size > max_short_size

  var hash = u64(name.size)
  for at in 0..name.size - 8 by 8 { hash = mix(hash ^ name.load_le64(at)) }
  mix(hash ^ name.load_le64(name.size - 8))
}

inline fn NameList.hash(self, key: u64) -> u64 {
  if is_long(key) { long_hash(@long_name(key)) } else { mix(key) }
}

// Each slot has 0, or one more than a name's index. Their number is a power of two, and at most a
// quarter are used, or a sixteenth in a small table, so that most searches end at the first.
pub type NameTable {
  pub readonly list: NameList = NameList {},
  pub readonly name_sizes: List<Size> = [],  // without repeats
  slots: List<u32> = [0, 0, 0, 0],
}

// The number of slots in a table that has one name.
const first_slot_count = 16

pub fn NameTable.new() -> NameTable { NameTable {} }

pub fn NameTable.size(self) -> Size { @list.keys.size }

inline fn NameTable.first_slot(self, hash: u64) -> Int { Int(hash.mul_high(u64(@slots.size))) }

inline fn NameTable.search(self, hash: u64, is_match: fn(u64) -> Bool) -> Size? {
  var at = @first_slot(hash)
  while @slots[at] != 0 {
    index = Int(@slots[at]) - 1
    if is_match(@list.keys[index]) { return index }
    at = (at + 1) & (@slots.size - 1)
  }

  none
}

// `key` has the bytes of a short name.
pub inline fn NameTable.find_short(self, key: u64) -> Size? { @search(mix(key), it => it == key) }

// Looks only in the first slot for `key`, and says whether the short name with those bytes is
// there.
pub inline fn NameTable.guess(self, key: u64) -> (Size, Bool) {
  require @size() > 0

  index = max(Int(@slots[@first_slot(mix(key))]) - 1, 0)
  (index, @list.keys[index] == key)
}

// Names are numbered in the order that they were added.
pub fn NameTable.find(self, name: [u8]) -> Size? {
  if name.is_empty() { return none }
  if name.size <= max_short_size { return @find_short(name.load_le64_padded()) }
  @search(long_hash(name), key => is_long(key) and @list.long_name(key) == name)
}

// Finds the name that's at `index` in another list.
inline fn NameTable.find_listed(self, names: NameList, index: Size) -> Size? {
  key = names.keys[index]
  if is_long(key) { @find(names.long_name(key)) } else { @find_short(key) }
}

// Returns the index here of each name in `wanted`.
pub fn NameTable.find_all(self, wanted: NameTable) -> List<u32?> {
  List.filled_by(wanted.size(), at => @find_listed(wanted.list, at).map(index => u32(index)))
}

pub fn NameTable.has(self, name: [u8]) -> Bool { @find(name) is not none }

// Returns false if the name is there already.
pub fn NameTable.add(edit self, name: [u8]) -> Bool {
  if @has(name) { return false }
  @list.push(name)
  @name_sizes.push_unique(name.size)
  if min(16 * @size(), max(4 * @size(), 4096)) <= @slots.size {
    @give_slot(@size() - 1)
  } else {
    @slots = List.filled(max(2 * @slots.size, first_slot_count), u32(0))
    for index in 0..@size() { @give_slot(index) }
  }

  true
}

pub fn NameTable.clear(edit self) {
  @list.truncate(0)
  @name_sizes.clear()
  @slots.truncate(first_slot_count)
  @slots.fill(0)
}

inline fn NameTable.give_slot(edit self, index: Size) {
  var at = @first_slot(@list.hash(@list.keys[index]))
  while @slots[at] != 0 { at = (at + 1) & (@slots.size - 1) }
  @slots[at] = u32(index + 1)
}
