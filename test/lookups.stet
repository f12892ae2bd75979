// Checks that a key function that carries a large lookup table makes no removal slow. Then it takes
// such a function through each way into and out of a table, on real threads, and fails if another
// thread waits for anything like as long as it takes to copy or free the lookup table.

import cores
import liveindex { IndexPlan, NameInUse, Range, RowId }
import tasks
import ./support/waits { Waits }
import ./support/work { Rounds, Work }

const postcode_count = 1_700_000
const row_count = 1_000

// A busy machine makes long waits of its own, but not every time.
const most_tries = 20

data Listing { postcode: Text }
data Problem { what: Text }

// What becomes of a plan.
type Fate =
  | dropped
  | replaced
  | has_duplicates
  | canceled_in_queue
  | dropped_in_queue
  | gave_way
  | name_in_use
  | not_published
  | already_being_replaced
  | builder_stopped

type Districts = Map<Text, Int>

locked port Listings = liveindex.Table<Listing, Int>

fn district(listing: Listing, districts: Districts) -> Int {
  districts.get(listing.postcode) else -1
}

fn plan_with(districts: Districts) -> IndexPlan<Listing, Int> {
  IndexPlan { name: "district", key_of: district(_, districts) }
}

fn listing(number: Int) -> Listing { Listing { postcode: "PC{number}" } }

fn main() {
  var districts = Districts()
  for number in 0..postcode_count { districts[listing(number).postcode] = number % 3_000 }
  check_removals(districts)

  // Freeing is quicker than copying.
  limit = (List.filled_by(3, _ => time_to_free(districts)).min() else panic("there are three")) / 2
  late = Fate.all.filter(fate => not is_brief(fate, districts, limit))
  if not late.is_empty() {
    fail Problem { what: "others waited over {limit} for {late}" }
  }
}

fn check_removals(districts: Districts) {
  with Listings = liveindex.Table<Listing, Int>.new() {
    for number in 0..row_count { liveindex.insert(Listings, listing(number)) }
    liveindex.build(Listings, Listings.create_index(plan_with(districts)))
    time_removals(Range { at_most: -1 }, rows_each: 0)
    time_removals(Range { limit: 1 }, rows_each: 1)
    if Listings.size() != 0 { fail Problem { what: "rows are left" } }
  }
}

fn time_removals(range: Range<Int>, rows_each: Size) {
  start = Clock.monotonic()
  for done in 1..=row_count {
    if liveindex.remove_range(Listings, "district", range).size != rows_each {
      fail Problem { what: "a removal took the wrong rows" }
    }

    if Clock.monotonic() - start >= 1s { fail Problem { what: "{done} removals took a second" } }
  }

  Console.print("{row_count} removals of {rows_each}: {(Clock.monotonic() - start).micros()} us")
}

fn time_to_free(districts: Districts) -> Duration {
  var plans: List<IndexPlan<Listing, Int>> = [plan_with(districts)]
  start = Clock.monotonic()
  plans.clear()
  Clock.monotonic() - start
}

fn is_brief(fate: Fate, districts: Districts, limit: Duration) -> Bool {
  for _ in 0..most_tries {
    longest = longest_wait(fate, districts)
    Console.print("{fate}: the longest wait was {longest.micros()} us")
    if longest < limit { return true }
  }

  false
}

locked port Watched = Waits

fn longest_wait(fate: Fate, districts: Districts) -> Duration {
  with Listings = liveindex.Table<Listing, Int>.new(), Work = Rounds.new(), Watched = Waits.new() {
    size = if fate == :builder_stopped { 1_000_000 } else { row_count }
    ids = List.filled_by(size, number => liveindex.insert(Listings, listing(number / 2)))
    if fate == :gave_way { queue_on_a_thread_that_ends(districts) }
    cores.each(2, core => if core == 0 {
      meet(fate, districts)
      Work.end()
    } else {
      watch(ids[0])
    })

    Watched.longest_call()
  }
}

fn queue_on_a_thread_that_ends(districts: Districts) {
  cores.each(2, core => if core == 1 { _ = Listings.create_index(plan_with(districts)) })
}

// Makes each kind of write and query until the work has ended, and once more.
fn watch(id: RowId) {
  loop {
    is_last = Work.has_ended()
    start = Clock.monotonic()
    liveindex.update(Listings, id, listing(1))
    liveindex.remove(Listings, liveindex.insert(Listings, listing(2)))
    _ = Listings.find("district", 3) catch _ {}
    _ = Listings.range("district", Range { limit: 1 }) catch _ {}
    liveindex.remove_range(Listings, "district", Range { at_most: -1 }) catch _ {}
    _ = Listings.list_indexes()
    Watched.note_call(start)
    if is_last or tasks.sleep(100us) is not :woke { return }
  }
}

fn postcode_size(listing: Listing) -> Int { listing.postcode.size }

fn small_plan() -> IndexPlan<Listing, Int> { IndexPlan { name: "district", key_of: postcode_size } }

fn meet(fate: Fate, districts: Districts) {
  var plan = plan_with(districts)
  match fate {
    :dropped => liveindex.build(Listings, Listings.create_index(plan))
    :replaced => {
      liveindex.build(Listings, Listings.create_index(plan))
      liveindex.build(Listings, Listings.replace_index(small_plan()))
    }
    :has_duplicates => {
      plan.is_unique = true
      liveindex.build(Listings, Listings.create_index(plan))
    }
    :canceled_in_queue => {
      _ = Listings.create_index(plan)
      _ = Listings.cancel("district")
    }
    :dropped_in_queue => {
      liveindex.build(Listings, Listings.create_index(small_plan()))
      _ = Listings.replace_index(plan)
    }
    :gave_way => liveindex.build(Listings, Listings.create_index(plan))
    :name_in_use => {
      _ = Listings.create_index(small_plan())
      _ = Listings.create_index(plan) catch NameInUse(_) {}
    }
    :not_published => _ = Listings.replace_index(plan) catch :not_published {}
    :already_being_replaced => {
      liveindex.build(Listings, Listings.create_index(small_plan()))
      _ = Listings.replace_index(small_plan())
      _ = Listings.replace_index(plan) catch :already_being_replaced {}
    }
    :builder_stopped => {
      // The builder runs out of memory in its scan, and the next call clears its build away.
      job = Listings.create_index(plan)
      limits = tasks.Limits { memory: 1 << 20 }
      tasks.isolated(limits, () => liveindex.build(Listings, job)) catch tasks.StopReport(_) {}
      if Listings.status("district") != :canceled {
        fail Problem { what: "no builder was stopped" }
      }
    }
  }

  _ = liveindex.drop_index(Listings, "district")
}
