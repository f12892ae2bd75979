// Builds an index whose keys are records, replaces it and drops it, on real threads among two
// writers and a reader. It prints the longest write and query of each round, and fails if a query
// does before the drop, or if an index is wrong.
//
//     replace [ROWS REPLACEMENTS]

import cores
import liveindex { IndexPlan, Range, RowId }
import random
import tasks
import ./support/index_check { WrongIndex, check_page }
import ./support/waits { Waits }
import ./support/work { Rounds, Work }

const writer_count = 2

// Threads that never rest keep each other from the lock for so long that a pause would be hidden.
const rest = 100us

data Listing { street: Text, number: Int }

// A record can't be packed, and each of these owns memory. So they're the slowest keys to free.
data Plot { street: Text, number: Int }

Plot is Ordered

locked port Listings = liveindex.Table<Listing, Plot>

// Each round gives every row another key.
fn plot(listing: Listing, round: Int) -> Plot {
  Plot { street: listing.street, number: listing.number ^ round }
}

fn any_listing(edit rng: random.Rng) -> Listing {
  Listing {
    street: "{rng.below(100_000)} Victoria Terrace, Bury St Edmunds",
    number: rng.below(300),
  }
}

fn main() -> u8 {
  match Env.args().map(arg => arg.to_int()) {
    [] => run(3_000_000, 3)
    [some(rows), some(replacements)] if rows >= writer_count and replacements >= 0 =>
      run(rows, replacements)
    else => {
      Log.line("usage: replace [ROWS REPLACEMENTS], with a row for each writer")
      return 2
    }
  }

  0
}

fn run(rows: Int, replacements: Int) {
  with Listings = liveindex.Table<Listing, Plot>.new(), Work = Rounds.new() {
    var rng = random.new(0)
    ids = List.filled_by(rows, _ => liveindex.insert(Listings, any_listing(edit rng)))
    drop_round = replacements + 1
    cores.each(2 + writer_count, core => match core {
      0 => change_indexes(drop_round)
      1 => read(drop_round)
      else => write(
        core,
        ids[(core - 2) * rows / writer_count..(core - 1) * rows / writer_count],
        drop_round,
      )
    })
  }
}

// Round 0 is the first build, each replacement has the next, and the drop has the last.
fn change_indexes(drop_round: Int) {
  for round in 0..drop_round {
    plan = IndexPlan { name: "plot", key_of: plot(_, round) }
    liveindex.build(
      Listings,
      if round == 0 { Listings.create_index(plan) } else { Listings.replace_index(plan) },
    )

    // Rows move while the pages are read, so they can't be counted.
    var range = Range<Plot> { limit: 10 }
    for _ in 0..1_000 { _ = check_page(Listings, plan, edit range) }
    Work.next_round()
  }

  if not liveindex.drop_index(Listings, "plot") { fail WrongIndex { problem: "it's gone" } }
  _ = tasks.sleep(200ms)  // The other threads may have memory to take back.
  Work.end()
}

// Calls `step` until the last round has ended, and prints its longest time in each.
fn time_rounds<E>(what: Str, drop_round: Int, step: fn() fails E) fails E {
  var rounds = List.filled(drop_round + 1, Waits.new())
  while Work.round() is some(round) {
    start = Clock.monotonic()
    step()
    rounds[round].note_call(start)
    _ = tasks.sleep(rest)
  }

  longest = rounds.map(waits => waits.longest_call().micros())
  Console.print("longest {what} of each round, in us: {longest}")
}

fn write(seed: Int, ids: [RowId], drop_round: Int) {
  var rng = random.new(u64(seed))
  time_rounds("write", drop_round, () => {
    liveindex.update(Listings, ids[rng.below(ids.size)], any_listing(edit rng))
  })
}

fn read(drop_round: Int) {
  var rng = random.new(9), is_published = false
  time_rounds("query", drop_round, () => {
    range = Range { at_least: plot(any_listing(edit rng), 0), limit: 10 }
    _ = Listings.range("plot", range) catch e {
      is_before_drop = Work.round() is some(round) and round < drop_round
      if is_published and is_before_drop { fail WrongIndex { problem: "{e}" } }
      return
    }

    is_published = true
  })
}
