import liveindex { Duplicate, IndexPlan, NameInUse, Range, Table, build, wait }
import sim
import tasks
import ./postcodes {
  Listing, Listings, add, capitals_plan, clash_with, ids_at, open_site, written_plan,
}

with Listings = Table<Listing, Text>.new()

test "the old index serves until the switch, and the new one after it" {
  (a, b, _, first) = open_site()
  second = Listings.replace_index(capitals_plan())
  expect ids_at("SW1") == [b]
  expect Listings.status("postcode") is some(:building(_))
  expect wait(Listings, first) == :published

  d = add("Sw1")
  build(Listings, second)
  expect ids_at("SW1") == [a, b, d] and ids_at("sw1").is_empty()
  expect wait(Listings, second) == :published and wait(Listings, first) == :replaced
}

test "a replacement that finds duplicates leaves the old index serving, and can be tried again" {
  (a, b, c, first) = open_site(is_unique: true)
  second = Listings.replace_index(capitals_plan(is_unique: true))
  d = add("n2")
  expect add("N2") fails :duplicate(clash_with(c))

  build(Listings, second)
  found: List<Duplicate<Text>> = [
    Duplicate { key: "N2", rows: [c, d] },
    Duplicate { key: "SW1", rows: [a, b] },
  ]
  expect wait(Listings, second) == :duplicates(Frozen.of(found))
  expect Listings.status("postcode") == :duplicates(Frozen.of(found))
  expect ids_at("sw1") == [a] and wait(Listings, first) == :published
  expect add("N2") fails :duplicate(clash_with(c))

  for id in [b, d] { liveindex.remove(Listings, id) }
  third = Listings.replace_index(capitals_plan(is_unique: true))
  build(Listings, third)
  expect wait(Listings, third) == :published
  expect wait(Listings, first) == :replaced and wait(Listings, second) == :replaced
  expect add("n2") fails :duplicate(clash_with(c))
}

test "a canceled replacement leaves the old index serving, and can be tried again" {
  (_, _, c, first) = open_site(is_unique: true)
  second = Listings.replace_index(written_plan())
  expect Listings.replace_index(written_plan()) fails :already_being_replaced
  expect Listings.create_index(written_plan()) fails NameInUse { name: "postcode" }

  expect Listings.cancel("postcode")
  expect wait(Listings, second) == :canceled and Listings.status("postcode") == :canceled
  expect wait(Listings, first) == :published
  expect add("N2") fails :duplicate(clash_with(c))
  expect not Listings.cancel("postcode")

  build(Listings, Listings.replace_index(written_plan()))
  d = add("N2")
  expect ids_at("N2") == [c, d]
}

test "only a published index can be replaced" {
  expect Listings.replace_index(written_plan()) fails :not_published
  expect Listings.status("postcode") is none

  job = Listings.create_index(written_plan())
  expect Listings.replace_index(written_plan()) fails :not_published
  expect Listings.cancel("postcode")
  expect Listings.replace_index(written_plan()) fails :not_published
  expect wait(Listings, job) == :canceled
}

fn any_but(listing: Listing, bad: Text) -> Text {
  if listing.postcode == bad { panic("there's no key for this row") }
  listing.postcode
}

type Call = find | update | status | wait | replace_index

test "whichever call comes first finds the old index serving, after a replacement panics" {
  (_, b, _, first) = open_site()
  second = Listings.replace_index(IndexPlan { name: "postcode", key_of: any_but(_, "SW1") })
  sim.allow_panics(1)
  expect tasks.isolated(() => build(Listings, second)) fails tasks.StopReport(_)

  start = Int(each(Call.all))
  for call in Call.all[start..] + Call.all[..start] {
    match call {
      :find => expect ids_at("SW1") == [b]
      :update => expect liveindex.update(Listings, b, Listing { postcode: "SW1" }) succeeds
      :status => expect Listings.status("postcode") == :canceled
      :wait => expect wait(Listings, first) == :published
      :replace_index => {
        expect Listings.replace_index(capitals_plan()) succeeds
        expect Listings.cancel("postcode")
      }
    }
  }
}

test "no write after the switch runs the old key function" {
  build(Listings, Listings.create_index(IndexPlan { name: "postcode", key_of: any_but(_, "e3") }))
  build(Listings, Listings.replace_index(capitals_plan()))
  id = add("e3")
  expect ids_at("E3") == [id]
  liveindex.remove(Listings, id)
}

test "a page after the switch goes on from its key and id in the new index" {
  (a, b, c, _) = open_site()
  page = Listings.range("postcode", Range { limit: 2 })
  expect page.map(found => found.id) == [c, b]

  // A was still to come, but its new key is behind the page's end.
  build(Listings, Listings.replace_index(capitals_plan()))
  expect Listings.range("postcode", Range { after: (page[1].key, b) }).is_empty()
  expect Listings.range("postcode", Range { after: (page[0].key, c) }).map(found => found.id)
    == [a, b]
}
