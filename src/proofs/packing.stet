// Why a value that's stored in a slot is the one that's loaded from it.
part of packing

pub proof fn load_gives_number(bytes: [u8], at: Int, slot: Slot) {
  require 0 <= at, at + 8 <= bytes.size, slot.is_masked_exactly()
  claim bytes.load_le64(at) & slot.mask == number_in(bytes, at, slot.size)

  loaded_word_has_bytes(bytes, at)
}

pub proof fn number_has_bytes(bytes: [u8], at: Int, slot: Slot, word: u64) {
  require slot.is_masked_exactly()
  require every k in 0..slot.size { bytes.get(at + k) == byte_of(word, k) }
  claim number_in(bytes, at, slot.size) == word & slot.mask

  prove every k in 0..8 {
    byte_in(bytes, at, slot.size, k) == if k < slot.size { u64(byte_of(word, k)) } else { 0 }
  }
}

pub proof fn same_bytes_same_number(a: [u8], a_at: Int, b: [u8], b_at: Int, size: Int) {
  require every k in 0..size { (a.get(a_at + k) else 0) == (b.get(b_at + k) else 0) }
  claim number_in(a, a_at, size) == number_in(b, b_at, size)
}

pub proof fn same_bits_compare_alike(field: Field, a: u64, b: u64) {
  claim if (a ^ b) & ~field.omitted == 0 {
    not field.tells_apart(meaning(field, a), meaning(field, b))
  }
}

proof fn word_reads_back(field: Field, slot: Slot, word: Text, packed: u64) {
  require slot.is_masked_exactly(), word.size <= slot.size, not word.has(0)
  require every k in 0..8 { u8.wrap(packed >> (8 * k)) == (word.bytes.get(k) else 0) }
  claim packed & slot.mask == packed
  claim if field.width is none { meaning(field, packed) == :word(word) }

  size = word.size
  prove size == 8 or packed >> (8 * size) == 0
  prove packed.le_bytes()[..size] == word.bytes
}
