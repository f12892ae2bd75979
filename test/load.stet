// Times a build on real threads, among writers that never rest, and checks the index afterward.
//
//     load [ROWS WRITERS]

import cores
import liveindex { IndexPlan, Phase, RowId }
import random
import ./support/index_check { WrongIndex, check_index }
import ./support/waits { Waits }

const highest_price = 1_000_000_000

data Listing { number: Int, price: Int }

locked port Listings = liveindex.Table<Listing, Int>

fn price(listing: Listing) -> Int { listing.price }

fn main() -> u8 {
  match Env.args().map(arg => arg.to_int()) {
    [] => run(1_000_000, 3)
    [some(rows), some(writers)] if 0 <= writers <= 64 and writers <= rows => run(rows, writers)
    else => {
      Log.line("usage: load [ROWS WRITERS], with at most 64 writers, and a row for each")
      return 2
    }
  }

  0
}

fn run(rows: Int, writers: Int) {
  with Listings = liveindex.Table<Listing, Int>.new() {
    var rng = random.new(0)
    ids = List.filled_by(rows, number => {
      liveindex.insert(Listings, Listing { number, price: rng.below(highest_price) })
    })

    plan = IndexPlan { name: "price", key_of: price }
    job = Listings.create_index(plan)
    start = Clock.monotonic()
    cores.each(1 + writers, core => {
      if core == 0 {
        liveindex.build(Listings, job)
        Console.print("built in {Clock.monotonic() - start}")
      } else {
        write_until_built(core, ids[(core - 1) * rows / writers..core * rows / writers])
      }
    })

    check_index(Listings, plan, page_size: 10_000)
    if Listings.size() != rows {
      fail WrongIndex { problem: "{Listings.size()} rows of {rows}" }
    }

    Console.print("the index has one entry for each of {rows} rows")
  }
}

// Gives this writer's rows new prices. One time in eight, it does so by a removal and an insert.
fn write_until_built(writer: Int, own_ids: [RowId]) {
  var rng = random.new(u64(writer)), ids = copy own_ids
  var writes = Phase.all.map(_ => Waits.new())
  while Listings.status("price") is some(:building(progress)) {
    phase = Int(progress.phase)
    for _ in 0..32 {
      number = rng.below(ids.size)
      listing = Listing { number, price: rng.below(highest_price) }
      start = Clock.monotonic()
      if rng.below(8) == 0 {
        liveindex.remove(Listings, ids[number])
        ids[number] = liveindex.insert(Listings, listing)
      } else {
        liveindex.update(Listings, ids[number], listing)
      }

      writes[phase].note_call(start)
    }
  }

  for at, phase in Phase.all {
    if writes[at].count > 0 {
      Console.print("writes by {writer}, {phase.name}: {writes[at]}")
    }
  }
}
