import liveindex { Duplicate, IndexPlan, NameInUse, Range, Table, build, wait }
import sim
import tasks
import ./listings {
  Listing, Addresses, add_postcode, capitals_plan, clash_with, ids_at, publish_postcodes,
  written_plan,
}

with Addresses = Table<Listing, Text>.new()

test "the old index serves until the switch, and the new one after it" {
  (a, b, _, first) = publish_postcodes()
  second = Addresses.replace_index(capitals_plan())
  expect ids_at("SW1") == [b]
  expect Addresses.status("postcode") is some(:building(_))
  expect wait(Addresses, first) == :published

  d = add_postcode("Sw1")
  build(Addresses, second)
  expect ids_at("SW1") == [a, b, d] and ids_at("sw1").is_empty()
  expect wait(Addresses, second) == :published and wait(Addresses, first) == :replaced
}

test "a replacement that finds duplicates leaves the old index serving, and can be tried again" {
  (a, b, c, first) = publish_postcodes(is_unique: true)
  second = Addresses.replace_index(capitals_plan(is_unique: true))
  d = add_postcode("n2")
  expect add_postcode("N2") fails :duplicate(clash_with(c))

  build(Addresses, second)
  found: List<Duplicate<Text>> = [
    Duplicate { key: "N2", rows: [c, d] },
    Duplicate { key: "SW1", rows: [a, b] },
  ]
  expect wait(Addresses, second) == :duplicates(Frozen.of(found))
  expect Addresses.status("postcode") == :duplicates(Frozen.of(found))
  expect ids_at("sw1") == [a] and wait(Addresses, first) == :published
  expect add_postcode("N2") fails :duplicate(clash_with(c))

  for id in [b, d] { liveindex.remove(Addresses, id) }
  third = Addresses.replace_index(capitals_plan(is_unique: true))
  build(Addresses, third)
  expect wait(Addresses, third) == :published
  expect wait(Addresses, first) == :replaced and wait(Addresses, second) == :replaced
  expect add_postcode("n2") fails :duplicate(clash_with(c))
}

test "a canceled replacement leaves the old index serving, and can be tried again" {
  (_, _, c, first) = publish_postcodes(is_unique: true)
  second = Addresses.replace_index(written_plan())
  expect Addresses.replace_index(written_plan()) fails :already_being_replaced
  expect Addresses.create_index(written_plan()) fails NameInUse { name: "postcode" }

  expect Addresses.cancel("postcode")
  expect wait(Addresses, second) == :canceled and Addresses.status("postcode") == :canceled
  expect wait(Addresses, first) == :published
  expect add_postcode("N2") fails :duplicate(clash_with(c))
  expect not Addresses.cancel("postcode")

  build(Addresses, Addresses.replace_index(written_plan()))
  d = add_postcode("N2")
  expect ids_at("N2") == [c, d]
}

test "only a published index can be replaced" {
  expect Addresses.replace_index(written_plan()) fails :not_published
  expect Addresses.status("postcode") is none

  job = Addresses.create_index(written_plan())
  expect Addresses.replace_index(written_plan()) fails :not_published
  expect Addresses.cancel("postcode")
  expect Addresses.replace_index(written_plan()) fails :not_published
  expect wait(Addresses, job) == :canceled
}

fn any_but(listing: Listing, bad: Text) -> Text {
  if listing.postcode == bad { panic("there's no key for this row") }
  listing.postcode
}

type Call = find | update | status | wait | replace_index

test "whichever call comes first finds the old index serving, after a replacement panics" {
  (_, b, _, first) = publish_postcodes()
  second = Addresses.replace_index(IndexPlan { name: "postcode", key_of: any_but(_, "SW1") })
  sim.allow_panics(1)
  expect tasks.isolated(() => build(Addresses, second)) fails tasks.StopReport(_)

  start = Int(each(Call.all))
  for call in Call.all[start..] + Call.all[..start] {
    match call {
      :find => expect ids_at("SW1") == [b]
      :update => expect liveindex.update(Addresses, b, Listing { postcode: "SW1" }) succeeds
      :status => expect Addresses.status("postcode") == :canceled
      :wait => expect wait(Addresses, first) == :published
      :replace_index => {
        expect Addresses.replace_index(capitals_plan()) succeeds
        expect Addresses.cancel("postcode")
      }
    }
  }
}

test "no write after the switch runs the old key function" {
  build(Addresses, Addresses.create_index(IndexPlan { name: "postcode", key_of: any_but(_, "e3") }))
  build(Addresses, Addresses.replace_index(capitals_plan()))
  id = add_postcode("e3")
  expect ids_at("E3") == [id]
  liveindex.remove(Addresses, id)
}

test "a page after the switch goes on from its key and id in the new index" {
  (a, b, c, _) = publish_postcodes()
  page = Addresses.range("postcode", Range { limit: 2 })
  expect page.map(found => found.id) == [c, b]

  // A was still to come, but its new key is behind the page's end.
  build(Addresses, Addresses.replace_index(capitals_plan()))
  expect Addresses.range("postcode", Range { after: (page[1].key, b) }).is_empty()
  expect Addresses.range("postcode", Range { after: (page[0].key, c) }).map(found => found.id)
    == [a, b]
}
