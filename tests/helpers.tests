import liveindex { IndexPlan, Job, RowId, Table }

pub data Home { price: Int, street_number: Int = 0 }

pub locked port Homes = Table<Home, Int>

pub fn price(home: Home) -> Int { home.price }

pub fn add_homes(prices: [Int]) -> List<RowId> {
  prices.map(price => liveindex.insert(Homes, Home { price }))
}

pub fn price_plan() -> IndexPlan<Home, Int> {
  IndexPlan { name: "price", key_of: price, batch_size: 2 }
}

pub fn ids_priced(price: Int) -> List<RowId> { Homes.find("price", price).map(found => found.id) }
