// Listing a table's indexes.

part of liveindex

// `is_unique` is about the index that's serving, so it's false if none is. `progress` is that of a
// first build or a replacement.
pub data IndexInfo { name: Text, is_serving: Bool, is_unique: Bool, progress: Progress? }

// Returns each name that has a published index or an unfinished build, in order of name.
pub fn Table.list_indexes(edit self) -> List<IndexInfo> uses tasks {
  claim every at in 1..result.size { result[at - 1].name < result[at].name }
  claim every index in @indexes {
    any info in result { info.name == index.name }
  }

  claim every pending in @builds {
    any info in result { info.name == pending.job.name }
  }

  claim every info in result {
    (info.is_serving or info.progress is not none)
      and info.is_serving == (any index in @indexes { index.name == info.name })
      and info.is_unique == (any index in @indexes { index.name == info.name and index.is_unique })
      and (info.progress is not none) == (any pending in @builds { pending.job.name == info.name })
  }

  @clear_stopped_builds()
  names = Set.of(@indexes.map(index => index.name) + @builds.map(pending => pending.job.name))
  names.keys().sorted().map(name => @info_on(name))
}

fn Table.info_on(self, name: Str) -> IndexInfo {
  place = @index_named(name)
  IndexInfo {
    name,
    is_serving: place is not none,
    is_unique: place is some(at) and @indexes[at].is_unique,
    progress: @build_named(name).map(at => @builds[at].build.progress(@rows)),
  }
}
