// A set of tablets, with one bit for each.

// A beacon gives the length of its slice of the bitmap in one byte.
pub const bitmap_bytes = 255
pub const max_tablets = bitmap_bytes * 8

pub type TabletId = Int where 0 <= it < max_tablets

// Bit w of `occupied` says that words[w] isn't zero, so that no search needs a loop.
pub type Bitmap { words: [u64; 32], occupied: u64 }

pub fn Bitmap.new() -> Bitmap { Bitmap { words: [0; 32], occupied: 0 } }

pub fn Bitmap.has(self, tablet: TabletId) -> Bool { @words[tablet / 64] & bit(tablet % 64) != 0 }

pub fn Bitmap.set(edit self, tablet: TabletId, is_member: Bool) {
  at = tablet / 64
  @words[at] = with_bit(@words[at], tablet % 64, is_member)
  @occupied = with_bit(@occupied, at, @words[at] != 0)
}

pub fn Bitmap.first(self) -> TabletId? { @first_in_words(@occupied) }

pub fn Bitmap.last(self) -> TabletId? {
  if @occupied == 0 { return none }
  at = @occupied.bit_width() - 1
  at * 64 + @words[at].bit_width() - 1
}

// Returns the lowest member that's greater than `tablet`.
pub fn Bitmap.first_after(self, tablet: TabletId) -> TabletId? {
  at = tablet / 64
  rest = @words[at] & bits_above(tablet % 64)
  if rest != 0 { return at * 64 + rest.trailing_zeros() }
  @first_in_words(@occupied & bits_above(at))
}

// Tablet t is bit t % 8 of byte t / 8. The last byte is only padding.
pub fn Bitmap.bytes(self) -> [u8; 256] {
  var bytes = [u8(0); 256]
  for at in 0..32 { bytes.store_le64(at * 8, @words[at]) }
  bytes
}

// `among` has some of the bits of `occupied`.
fn Bitmap.first_in_words(self, among: u64) -> TabletId? {
  if among == 0 { return none }
  at = among.trailing_zeros()
  at * 64 + @words[at].trailing_zeros()
}

type BitIndex = Int where 0 <= it < 64

fn bit(at: BitIndex) -> u64 { u64(1) << at }

fn bits_above(at: BitIndex) -> u64 { ~u64(1) <<% at }

fn with_bit(word: u64, at: BitIndex, is_set: Bool) -> u64 {
  (word & ~bit(at)) | (u64(is_set) << at)
}
