// Listing a table's indexes.

part of liveindex

// `is_unique` is about the index that's serving, so it's false if none is. `progress` is that of a
// first build or a replacement.
pub data IndexInfo { name: Text, is_serving: Bool, is_unique: Bool, progress: Progress? }

// Returns each name that has a published index or an unfinished build, in order of name.
pub fn Table.list_indexes(edit self) -> List<IndexInfo> uses tasks {
  @clear_abandoned_builds()
  var names = Set.of(@indexes.map(index => index.name))
  for pending in @builds { names.add(pending.name) }
  names.keys().sorted().map(name => @info_on(name))
}

fn Table.info_on(self, name: Str) -> IndexInfo {
  place = @index_named(name)
  IndexInfo {
    name,
    is_serving: place is not none,
    is_unique: place is some(at) and @indexes[at].is_unique,
    progress: @build_named(name).map(at => @builds[at].build.progress(@rows)),
  }
}
