// Clears a table by ranges on real threads, beside a reader. A quarter goes in one call, a quarter
// in pieces, a quarter in pieces while an index is built, and the rest in one call. It prints the
// times, and fails if the reader sees part of a removal, or if the wrong rows go.
//
//     sweep [ROWS]

import cores
import liveindex { IndexPlan, Job, Range }
import random
import tasks
import ./support/waits { Waits }

const piece_size = 1_000

// A thread that never rests can keep the others from the lock.
const rest = 100us

data Listing { reference: Int, price: Int, address: Text }
data WrongRows { problem: Text }

locked port Listings = liveindex.Table<Listing, Int>

fn price(listing: Listing) -> Int { listing.price }
fn reference(listing: Listing) -> Int { listing.reference }

fn main() -> u8 {
  match Env.args().map(arg => arg.to_int()) {
    [] => run(1_000_000)
    [some(rows)] if rows >= 4 => run(rows)
    else => {
      Log.line("usage: sweep [ROWS], with at least 4")
      return 2
    }
  }

  0
}

fn run(rows: Int) {
  with Listings = liveindex.Table<Listing, Int>.new() {
    fill(rows)
    quarter = rows / 4
    clear(0, quarter, limit: quarter, job: none)
    clear(quarter, 2 * quarter, limit: piece_size, job: none)

    job = Listings.create_index(IndexPlan { name: "later", key_of: price, is_unique: true })
    clear(2 * quarter, 3 * quarter, limit: piece_size, job: job)
    if Listings.range("later", Range {}) != Listings.range("price", Range {}) {
      fail WrongRows { problem: "the build missed a removal" }
    }

    clear(3 * quarter, rows, limit: rows, job: none)
    for info in Listings.list_indexes() {
      if not Listings.range(info.name, Range {}).is_empty() {
        fail WrongRows { problem: "{info.name} has entries left" }
      }
    }
  }
}

// Each price from 0 up to `rows` is used once. The rows and both indexes are in different orders.
fn fill(rows: Int) {
  var rng = random.new(0), prices = List.filled_by(rows, n => n)
  rng.shuffle(edit prices)
  for serial, price in prices {
    liveindex.insert(Listings, Listing {
      reference: serial * 2_654_435_761 % 10_000_000_019,
      price,
      address: "{serial} Victoria Terrace, Bury St Edmunds",
    })
  }

  for plan in [
    IndexPlan { name: "price", key_of: price },
    IndexPlan { name: "reference", key_of: reference, is_unique: true },
  ] {
    liveindex.build(Listings, Listings.create_index(plan))
  }
}

// Removes the rows that are priced from `start` up to `end`, which are the cheapest that are left.
fn clear(start: Int, end: Int, limit: Size, job: Job?) {
  Console.print("{(end - start).with_commas()} rows, at most {limit.with_commas()} to a call")
  cores.each(3, core => match core {
    0 => sweep(start, end, limit)
    1 => watch(start, end, limit)
    else => if job is some(queued) { liveindex.build(Listings, queued) }
  })
}

fn sweep(start: Int, end: Int, limit: Size) {
  var next = start, removals = Waits.new()
  began = Clock.monotonic()
  loop {
    before = Clock.monotonic()
    removed = liveindex.remove_range(Listings, "price", Range { at_most: end - 1, limit })
    removals.note_call(before)
    if removed.is_empty() { break }
    for found in removed {
      if found.key != next or found.row.price != next {
        fail WrongRows { problem: "row {found.id} was removed out of turn" }
      }

      next += 1
    }

    if tasks.sleep(rest) is not :woke { return }
  }

  if next != end { fail WrongRows { problem: "it stopped at {next}" } }
  Console.print("  took {(Clock.monotonic() - began).ms()} ms, by removals: {removals}")
}

// The cheapest row is always the first of a piece.
fn watch(start: Int, end: Int, limit: Size) {
  var queries = Waits.new()
  loop {
    before = Clock.monotonic()
    found = Listings.range("price", Range { at_most: end - 1, limit: 1 })
    queries.note_call(before)
    cheapest = found.first() else break
    if (cheapest.key - start) % limit != 0 {
      fail WrongRows { problem: "the reader saw part of a removal" }
    }

    if tasks.sleep(rest) is not :woke { return }
  }

  Console.print("  queries: {queries}")
}
