// Three listings and an index of their postcodes, for the tests that replace, drop and list
// indexes.

import liveindex { Conflict, IndexPlan, Job, RowId, Table }

pub data Listing { postcode: Text }

pub locked port Listings = Table<Listing, Text>

fn as_written(listing: Listing) -> Text { listing.postcode }
fn in_capitals(listing: Listing) -> Text { listing.postcode.upper_ascii() }

pub fn written_plan(is_unique: Bool = false) -> IndexPlan<Listing, Text> {
  IndexPlan { name: "postcode", key_of: as_written, is_unique }
}

pub fn capitals_plan(is_unique: Bool = false) -> IndexPlan<Listing, Text> {
  IndexPlan { name: "postcode", key_of: in_capitals, is_unique }
}

pub fn add(postcode: Str) -> ignorable RowId { liveindex.insert(Listings, Listing { postcode }) }

// Returns the three rows, and the job that published their index.
pub fn open_site(is_unique: Bool = false) -> (RowId, RowId, RowId, Job) {
  (a, b, c) = (add("sw1"), add("SW1"), add("N2"))
  job = Listings.create_index(written_plan(is_unique))
  liveindex.build(Listings, job)
  (a, b, c, job)
}

pub fn ids_at(postcode: Text) -> List<RowId> {
  Listings.find("postcode", postcode).map(found => found.id)
}

pub fn clash_with(row: RowId) -> Conflict { Conflict { index: "postcode", row } }
