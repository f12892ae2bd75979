#!/bin/sh
# Releases a program that imports the package, with a key that the prover finds hard to order.
#
# A release proves each `proved require` of a `pub` function again for its own types, along with all
# that it rests on. So one of those anywhere in the package could stop a valid program's release.
set -eu

package=$PWD
app=$(mktemp -d)
trap 'rm -rf "$app"' EXIT
cd "$app"
stet new . tool empty > /dev/null
stet add "$package" acme/liveindex > /dev/null
echo '  may use tasks' >> package.stet

cat > src/main.stet <<'END'
import acme/liveindex { IndexPlan, Range }

data Home { rooms: Map<Text, Int>, area: F64, street: Text }
data Place { street: Text, sizes: List<Int>, plot: i128 }

Place is Ordered

locked port Homes = liveindex.Table<Home, Place>

fn place(home: Home) -> Place {
  Place { street: home.street.lower_ascii(), sizes: home.rooms.values(), plot: 1 }
}

fn main() {
  with Homes = liveindex.Table<Home, Place>.new() {
    ids = ["Elm", "Ash", "Alder"].map(
      street => liveindex.insert(Homes, Home { rooms: Map(), area: 1.0, street })
    )
    plan = IndexPlan { name: "place", key_of: place, is_unique: true }
    liveindex.build(Homes, Homes.create_index(plan))
    liveindex.build(Homes, Homes.replace_index(plan))
    liveindex.remove(Homes, ids[0])
    liveindex.remove_range(Homes, "place", Range { limit: 1 })
    for found in Homes.range("place", Range {}) { Console.print(found.key.street) }
    for info in Homes.list_indexes() { _ = liveindex.drop_index(Homes, info.name) }
  }
}
END

stet release
test "$(out/main)" = ash
