// A set of tablets, with one bit for each.

// A beacon gives the length of its slice of the bitmap in one byte.
pub const bitmap_bytes = 255
pub const max_tablets = bitmap_bytes * 8

pub type TabletId = Int where 0 <= it < max_tablets

// Bit w of `occupied` says that words[w] isn't zero, so that no search needs a loop.
pub type Bitmap { words: [u64; 32], occupied: u64 }
  claim every at in 0..32 { is_set(@occupied, at) == (@words[at] != 0) }
  claim @occupied < 1 << 32 and @words[31] < 1 << 56

pub fn Bitmap.new() -> Bitmap {
  claim every tablet in 0..max_tablets { not result.has(tablet) }

  Bitmap { words: [0; 32], occupied: 0 }
}

pub fn Bitmap.has(self, tablet: TabletId) -> Bool { is_set(@words[tablet / 64], tablet % 64) }

pub fn Bitmap.set(edit self, tablet: TabletId, is_member: Bool) {
  claim @has(tablet) == is_member
  claim every other in 0..max_tablets { other == tablet or @has(other) == (old self).has(other) }

  at = tablet / 64
  @words[at] = with_bit(@words[at], tablet % 64, is_member)
  @occupied = with_bit(@occupied, at, @words[at] != 0)
}

pub fn Bitmap.first(self) -> TabletId? {
  claim if result is some(first) { @has(first) }
  claim every tablet in 0..max_tablets {
    if @has(tablet) { result is some(first) and first <= tablet }
  }

  @first_in_words(@occupied)
}

pub fn Bitmap.last(self) -> TabletId? {
  claim if result is some(last) { @has(last) }
  claim every tablet in 0..max_tablets {
    if @has(tablet) { result is some(last) and tablet <= last }
  }

  if @occupied == 0 { return none }
  at = highest_bit(@occupied)
  at * 64 + highest_bit(@words[at])
}

// Returns the lowest member that's greater than `tablet`.
pub fn Bitmap.first_after(self, tablet: TabletId) -> TabletId? {
  claim if result is some(next) { @has(next) and next > tablet }
  claim every other in 0..max_tablets {
    if @has(other) and other > tablet { result is some(next) and next <= other }
  }

  at = tablet / 64
  rest = bits_above(@words[at], tablet % 64)
  if rest != 0 { return at * 64 + lowest_bit(rest) }
  @first_in_words(bits_above(@occupied, at))
}

// Tablet t is bit t % 8 of byte t / 8. The last byte is only padding.
pub fn Bitmap.bytes(self) -> [u8; 256] {
  claim every tablet in 0..max_tablets {
    ((result[tablet / 8] >> (tablet % 8)) & 1 == 1) == @has(tablet)
  }

  var bytes = [u8(0); 256]
  for at in 0..32 {
    invariant every i in 0..at * 8 { bytes[i] == byte_of(@words[i / 8], i % 8) }

    bytes.store_le64(at * 8, @words[at])
  }

  bytes
}

// `among` has some of the bits of `occupied`.
fn Bitmap.first_in_words(self, among: u64) -> TabletId? {
  if among == 0 { return none }
  at = lowest_bit(among)
  at * 64 + lowest_bit(@words[at])
}

type BitIndex = Int where 0 <= it < 64

fn is_set(word: u64, at: BitIndex) -> Bool { (word >> at) & 1 == 1 }

spec fn byte_of(word: u64, at: Int) -> u8 {
  require 0 <= at < 8

  claim every k in 0..8 { ((result >> k) & 1 == 1) == is_set(word, 8 * at + k) } by bits

  u8.wrap(word >> (8 * at))
}

fn with_bit(word: u64, at: BitIndex, value: Bool) -> u64 {
  claim every k in 0..64 {
    is_set(result, k) == if k == at { value } else { is_set(word, k) }
  } by bits

  (word & ~(u64(1) << at)) | (u64(value) << at)
}

fn bits_above(word: u64, at: BitIndex) -> u64 {
  claim every k in 0..64 { is_set(result, k) == (k > at and is_set(word, k)) } by bits

  word & (~u64(1) <<% at)
}

fn lowest_bit(word: u64) -> BitIndex {
  require word != 0

  claim is_set(word, result) by bits
  claim every k in 0..64 { k >= result or not is_set(word, k) } by bits

  word.trailing_zeros()
}

fn highest_bit(word: u64) -> BitIndex {
  require word != 0

  claim is_set(word, result) by bits
  claim every k in 0..64 { k <= result or not is_set(word, k) } by bits

  word.bit_width() - 1
}
