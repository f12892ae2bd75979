// On real threads, runs two builds at once while a writer changes the pages that they borrow, and
// then one on every core. Each result is compared with a plain sort of the rows.

import cores
import liveindex { Duplicate, IndexPlan, Range, RowId }
import random

const row_count = 300_000

// The writer leaves this many rows alone. They're in pairs, which are the only duplicates.
const planted = 1_000

data WrongResult { index: Text }

locked port Names = liveindex.Table<Text, Text>

fn whole(name: Text) -> Text { name }
fn ending(name: Text) -> Text { name.last_bytes(3) }

// Names are of many lengths, so that some entries are short, some long, and some need tails.
fn name_of(serial: Int) -> Text { "{"ab".repeat(serial % 37 * (serial % 2))}{serial * 7919}" }

fn main() {
  with Names = liveindex.Table<Text, Text>.new() {
    ids = List.filled_by(row_count, n => {
      liveindex.insert(Names, name_of(if n < planted { n / 2 } else { n }))
    })

    jobs = [
      Names.create_index(IndexPlan { name: "unique", key_of: whole, is_unique: true }),
      Names.create_index(IndexPlan { name: "ending", key_of: ending }),
    ]
    cores.each(3, core => if core < 2 { liveindex.build(Names, jobs[core]) } else { write(ids) })
    liveindex.build(Names, Names.create_index(IndexPlan { name: "whole", key_of: whole }))

    pairs = List.filled_by(planted / 2, n => {
      Duplicate { key: name_of(n), rows: copy ids[2 * n..2 * n + 2] }
    })

    if Names.status("unique") != :duplicates(Frozen.of(pairs.sorted_by(pair => pair.key[..]))) {
      fail WrongResult { index: "unique" }
    }

    check("ending", ending)
    check("whole", whole)
  }
}

fn write(first_ids: [RowId]) {
  var rng = random.new(1), ids = copy first_ids, serial = row_count
  while ["unique", "ending"].any(name => Names.status(name) is some(:building(_))) {
    pick = rng.between(planted, ids.size - 1)
    match rng.below(4) {
      0 => liveindex.remove(Names, ids.swap_remove(pick))
      1 => ids.push(liveindex.insert(Names, name_of(serial)))
      else => liveindex.update(Names, ids[pick], name_of(serial))
    }

    serial += 1
  }
}

fn check(index: Str, key_of: fn(Text) -> Text) {
  ids = Names.range(index, Range {}).map(found => found.id)
  expected = Set.of(ids).keys().sorted_by(id => (key_of(Names.get(id) else ""), id))
  if ids != expected or ids.size != Names.size() { fail WrongResult { index } }
}
