// The sample site, for every test that needs listings.

import liveindex { Conflict, IndexPlan, Job, Range, RowId, Table, build, insert }

pub data Listing { price: Int = 0, reference: Int = 0, postcode: Text = "" }

// A table's indexes share one type of key, so there's a table for numbers and one for text.
pub locked port Listings = Table<Listing, Int>
pub locked port Addresses = Table<Listing, Text>

// The table whose keys are numbers.

pub fn price(listing: Listing) -> Int { listing.price }
pub fn reference(listing: Listing) -> Int { listing.reference }

// The batches are small, so that a build of a few rows takes several steps.
pub fn price_plan(is_unique: Bool = false) -> IndexPlan<Listing, Int> {
  IndexPlan { name: "price", key_of: price, is_unique, batch_size: 2 }
}

fn thousands(listing: Listing) -> Int { listing.price / 1_000 }

pub fn thousands_plan(is_unique: Bool = false) -> IndexPlan<Listing, Int> {
  IndexPlan { name: "price", key_of: thousands, is_unique }
}

// Tests that use this need only a second name.
pub fn town_plan() -> IndexPlan<Listing, Int> { IndexPlan { name: "town", key_of: reference } }

// Adds four listings, and publishes "price". Returns them, and the job that published it.
pub fn open_site() -> (List<RowId>, Job) {
  ids = add_prices([100, 200, 1_500, 2_500])
  job = Listings.create_index(price_plan())
  build(Listings, job)
  (ids, job)
}

pub fn add_prices(prices: [Int]) -> List<RowId> {
  prices.map(price => insert(Listings, Listing { price }))
}

pub fn ids_priced(price: Int) -> List<RowId> {
  Listings.find("price", price).map(found => found.id)
}

pub fn ids_by(index: Str) -> List<RowId> { Listings.range(index, Range {}).map(found => found.id) }

// The table whose keys are text.

fn as_written(listing: Listing) -> Text { listing.postcode }
fn in_capitals(listing: Listing) -> Text { listing.postcode.upper_ascii() }

pub fn written_plan(is_unique: Bool = false) -> IndexPlan<Listing, Text> {
  IndexPlan { name: "postcode", key_of: as_written, is_unique }
}

pub fn capitals_plan(is_unique: Bool = false) -> IndexPlan<Listing, Text> {
  IndexPlan { name: "postcode", key_of: in_capitals, is_unique }
}

pub fn add_postcode(postcode: Str) -> ignorable RowId { insert(Addresses, Listing { postcode }) }

// Adds three rows, two of which differ only in case. Returns them, and the job that published their
// index.
pub fn publish_postcodes(is_unique: Bool = false) -> (RowId, RowId, RowId, Job) {
  (a, b, c) = (add_postcode("sw1"), add_postcode("SW1"), add_postcode("N2"))
  job = Addresses.create_index(written_plan(is_unique))
  build(Addresses, job)
  (a, b, c, job)
}

pub fn ids_at(postcode: Text) -> List<RowId> {
  Addresses.find("postcode", postcode).map(found => found.id)
}

pub fn clash_with(row: RowId) -> Conflict { Conflict { index: "postcode", row } }
