// How failures read.

import liveindex { Table, wait }
import ./listings { Listing, Listings, open_site, price_plan, town_plan }

with Listings = Table<Listing, Int>.new()

fn message_of<T, E: Shown>(call: fn() -> T fails E) -> Text {
  _ = call() catch e { return "{e}" }
  panic("the call fails")
}

test "a refused plan says why" {
  _ = open_site()
  expect message_of(() => Listings.create_index(price_plan()))
    == "there's already an index named price"
  expect message_of(() => Listings.replace_index(town_plan()))
    == "there's no published index to replace"

  _ = Listings.replace_index(price_plan())
  expect message_of(() => Listings.replace_index(price_plan()))
    == "the index is already being replaced"
}

test "a refused query says whether its index is on the way" {
  _ = open_site()
  expect message_of(() => Listings.find("town", 0)) == "there's no such index"
  _ = Listings.create_index(town_plan())
  expect message_of(() => Listings.find("town", 0)) == "the index is still being built"
}

test "a write to a row that's gone names the row" {
  (ids, _) = open_site()
  liveindex.remove(Listings, ids[0])
  expect message_of(() => liveindex.remove(Listings, ids[0])) == "there's no row 0.0"
}

test "a wait for another table's job names the job" {
  _ = open_site()
  var other = Table<Listing, Int>.new()
  job = other.create_index(price_plan())
  expect message_of(() => wait(Listings, job)) == "the job for price is another table's"
}
