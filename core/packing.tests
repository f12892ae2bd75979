fn expect_same_order<K: Packable + Ordered>(one: K, other: K) {
  packer = Packer<K>.of_type() else panic("this type can be packed")
  (first, second) = (packer.pack(one), packer.pack(other))
  expect (first < second) == (one < other) and (first == second) == (one == other)
  expect first.last() != 0
}

// Each key is compared alone, and with more after it, which mustn't be mistaken for part of it.
fn expect_all_in_order<K: Packable + Ordered + Copy + Owned>(keys: [K]) {
  for one in keys {
    for other in keys {
      expect_same_order(one, other)
      expect_same_order((one, u8(255)), (other, u8(0)))
    }
  }
}

test "numbers keep their order where their sizes change" {
  var numbers: List<Int> = [Int.min_value(), Int.max_value(), 0]
  for bits in 0..=56 by 8 {
    numbers.extend([(1 << bits) - 1, 1 << bits, -(1 << bits), ~(1 << bits)])
  }

  expect_all_in_order(numbers)
  expect_all_in_order([u64(0), 255, 256, 1 << 63, u64.max_value()])
}

test "texts keep their order, with zeros in them and at any length" {
  expect_all_in_order<Text>([
    "",
    "\0",
    "\0\0",
    "a",
    "a\0",
    "a\0b",
    "abcdefg",
    "abcdefgh",
    "abcdefgh\0",
    "é",
    "\u{10ffff}",
  ])
}

test "any numbers keep their order" (keys: List<(i8, i16, i32, Int)>, more: List<(u16, u32, u64)>) {
  expect_all_in_order(keys.first_items(6))
  expect_all_in_order(keys.first_items(6).map(key => key.3))
  expect_all_in_order(more.first_items(6))
}

test "any texts and lists keep their order" (keys: List<(Text, List<u8>, Char, Bool)>) {
  expect_all_in_order(keys.first_items(6))
  expect_all_in_order(keys.first_items(6).map(key => (key.3, key.2)))
  expect_all_in_order(keys.first_items(6).map(key => key.1))
}

test "there's room for a long list of empty parts" {
  expect_all_in_order([40, 41].map(size => List<Text>.filled(size, "")))
  expect_all_in_order([40, 41].map(size => List.filled(size, List<u8>())))
}

type Price = Decimal(2)

test "decimals, times and arrays keep their order" (
  keys: List<(Price, Moment, [u8; 3], Duration)>,
) {
  expect_all_in_order(keys.first_items(6))
  expect_all_in_order(keys.first_items(6).map(key => key.1))
  expect_all_in_order(keys.first_items(6).map(key => key.2))
  expect_all_in_order(keys.first_items(6).map(key => key.3))
}

data Plot { number: Int }

test "a type can't be packed if any part of it can't" {
  expect Packer<Plot>.of_type() is none and Packer<(Int, List<i128>)>.of_type() is none
}
