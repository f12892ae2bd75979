// A set of slots, with a bit for each. The bits are in blocks that are made as they're needed, so
// that no write has to wait while a long list is cleared or moved.

const words_per_block = 512
const slots_per_block = 64 * words_per_block

pub type SlotSet { blocks: List<List<u64>> = [] }

pub fn SlotSet.new() -> SlotSet {
  claim every slot: u32 { not result.has(slot) }

  SlotSet {}
}

pub fn SlotSet.has(self, slot: u32) -> Bool {
  word = @blocks.get(slot / slots_per_block)?.get(word_of(slot)) else return false
  word & bit_of(slot) != 0
}

pub fn SlotSet.add(edit self, slot: u32) {
  claim every other: u32 { @has(other) == (other == slot or (old self).has(other)) }

  @blocks.grow_to(slot / slots_per_block + 1, [])
  edit words = @blocks[slot / slots_per_block]
  words.grow_to(words_per_block, 0)
  words[word_of(slot)] |= bit_of(slot)
}

// The slot must be in the set.
pub fn SlotSet.remove(edit self, slot: u32) {
  claim every other: u32 { @has(other) == (other != slot and (old self).has(other)) }

  @blocks[slot / slots_per_block][word_of(slot)] &= ~bit_of(slot)
}

fn word_of(slot: u32) -> Int { slot % slots_per_block / 64 }

fn bit_of(slot: u32) -> u64 { u64(1) << (slot % 64) }
