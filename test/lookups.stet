// Checks that a key function that carries a large lookup table makes no removal slow.

import liveindex { IndexPlan, Range }

const postcode_count = 1_700_000
const row_count = 1_000

data Listing { postcode: Text }
data Problem { what: Text }

type Districts = Map<Text, Int>

locked port Listings = liveindex.Table<Listing, Int>

fn district(listing: Listing, districts: Districts) -> Int {
  districts.get(listing.postcode) else panic("there's no such postcode")
}

fn plan_with(districts: Districts) -> IndexPlan<Listing, Int> {
  IndexPlan { name: "district", key_of: district(_, districts) }
}

fn listing(number: Int) -> Listing { Listing { postcode: "PC{number}" } }

fn main() {
  var districts = Districts()
  for number in 0..postcode_count { districts[listing(number).postcode] = number % 3_000 }
  check_removals(districts)
}

fn check_removals(districts: Districts) {
  with Listings = liveindex.Table<Listing, Int>.new() {
    for number in 0..row_count { liveindex.insert(Listings, listing(number)) }
    liveindex.build(Listings, Listings.create_index(plan_with(districts)))
    time_removals(Range { at_most: -1 }, rows_each: 0)
    time_removals(Range { limit: 1 }, rows_each: 1)
    if Listings.size() != 0 { fail Problem { what: "rows are left" } }
  }
}

fn time_removals(range: Range<Int>, rows_each: Size) {
  start = Clock.monotonic()
  for done in 1..=row_count {
    if liveindex.remove_range(Listings, "district", range).size != rows_each {
      fail Problem { what: "a removal took the wrong rows" }
    }

    if Clock.monotonic() - start >= 1s { fail Problem { what: "{done} removals took a second" } }
  }

  Console.print("{row_count} removals of {rows_each}: {(Clock.monotonic() - start).micros()} us")
}
