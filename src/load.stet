// Loads the zone files that the user or a configuration named. One that can't be used is left out
// and reported, so its zone is unknown and the rest can still be browsed.
import io
import ./assembly { ZoneFile }
import ./includes
import ./names { Name }
import ./precedence { Candidate }
import ./root { Root }
import ./views { Wanted }
import ./zone_file
import ./zones { Zones }

// `turn` is when the file was loaded, as `precedence` counts.
pub data Summary {
  apex: Name,
  turn: Int,
  serial: u64,
  record_count: Int,
  remarks: List<Text>,
  included: List<Text>,
}

pub type Status =
  | loaded(Summary)
  | passed_over(Name)  // it would load, but another file is used for this zone
  | refused(Text)

// `configured_as` is the zone that a configuration asked for, whether or not it was loaded.
pub data Source { path: Text, configured_as: Name?, status: Status }

// One file may serve many zones, so its path alone doesn't tell them apart.
pub fn Source.title(self) -> Text {
  if @configured_as is some(zone) { "{zone} in {@path}" } else { @path }
}

pub type Loader {
  pub readonly zones: Zones = Zones.new(),
  pub readonly sources: List<Source> = [],
  // For each zone, the place among the sources of the file that it's loaded from.
  holders: Map<Name, Size> = Map(),
  turn: Int = 0,
}
  claim every apex: Name { @holders.has(apex) == @zones.by_apex.has(apex) }

  // Each zone has one file that's listed as loaded, and that's the path that its answers give.
  claim every apex, row in @holders {
    @sources.get(row) is some(source)
      and source.status is :loaded(summary)
      and summary.apex == apex
      and @zones.paths.get(apex) == source.path
  }

  claim every at, source in @sources {
    match source.status {
      :loaded(summary) => @holders.get(summary.apex) == at and summary.turn <= @turn
      :passed_over(apex) => @holders.has(apex)
      :refused(_) => true
    }
  }

pub fn Loader.new() -> Loader { Loader {} }

// Loads a file, or each file that's directly in a folder and isn't hidden.
pub fn Loader.add_path(edit self, path: Path, root: read Root? = none) {
  // It takes no zone from an earlier PATH.
  claim (old @sources).is_prefix_of(@sources)

  @turn += 1
  details = io.stat(path) catch e { return @refuse(path.display(), "{e.reason}") }
  if details?.kind != :folder { return @add_file(path, root) }

  listed = io.list_names(path) catch e { return @refuse(path.display(), "{e.reason}") }
  for file_name in listed {
    if file_name.starts_with(".") { continue }

    inner: Path = "{path}/{file_name}"
    found = io.stat(inner) catch e {
      @refuse(inner.display(), "{e.reason}")
      continue
    }

    // A broken link is tried too, so that it's reported.
    if found?.kind is none | some(:file) { @add_file(inner, root) }
  }
}

fn Loader.add_file(edit self, path: Path, root: read Root?) {
  bytes = io.read(path) catch e { return @refuse(path.display(), "{e.reason}") }
  @add_contents(path.display(), bytes, root.map(found => includes.fetch(found, bytes)))
}

// Adds a file to the current turn.
pub fn Loader.add_contents(edit self, path: Str, bytes: [u8], files: includes.Files? = none) {
  // The file is listed. If it's the best so far for its zone, all of it is used, and otherwise
  // nothing is.
  claim @sources.size == (old @sources).size + 1
  claim if zone_file.parse(file_name_in(path), bytes, files) returns file
      and (old self).prefers(path, file) {
    @sources[@sources.size - 1].status is :loaded(_)
      and @zones.by_apex.get(file.zone.apex) is some(added)
      and identical(added, file.zone)
      and @zones.paths.get(file.zone.apex) == path
      and every other: Name {
        other == file.zone.apex
          or identical(@zones.by_apex.get(other), (old @zones).by_apex.get(other))
      }
  } else {
    @sources[@sources.size - 1].status is not :loaded(_) and identical(@zones, old @zones)
  }

  // Only a file that has a mistake counts as a failure.
  claim (@sources[@sources.size - 1].status is :refused(_))
    == not (zone_file.parse(file_name_in(path), bytes, files) returns _)

  // No earlier row changes, but for that of a file in the same folder whose place this one takes.
  claim every at, earlier in old @sources {
    @sources[at] == earlier
      or (earlier.status is :loaded(displaced)
        and displaced.turn == @turn
        and @sources[@sources.size - 1].status is :loaded(summary)
        and @sources[at] == Source { ..earlier, status: :passed_over(summary.apex) })
  }

  file = zone_file.parse(file_name_in(path), bytes, files) catch e {
    return @refuse(path, "line {e.line}: {e.message}")
  }

  @add_zone(path, none, file)
}

// Loads a zone of a configuration's, or lists it with the reason that it can't be.
pub fn Loader.add_wanted(edit self, root: Root, wanted: Wanted) {
  // The zone is listed by name. Either all that was read for it is added under that name, or else
  // nothing is.
  claim (old @sources).is_prefix_of(@sources) and @sources.size == (old @sources).size + 1
  claim @sources[@sources.size - 1].configured_as == wanted.name
  claim match @sources[@sources.size - 1].status {
    :loaded(_) => not (old @zones).by_apex.has(wanted.name)
      and @zones.by_apex.get(wanted.name) is some(added)
      and (any zone_file.parse_as returned file { identical(added, file.zone) })
      and every other: Name {
        other == wanted.name
          or identical(@zones.by_apex.get(other), (old @zones).by_apex.get(other))
      }
    :passed_over(apex) => apex == wanted.name and identical(@zones, old @zones)
    :refused(_) => identical(@zones, old @zones)
  }

  claim never uses files except [Root.read]

  // A zone whose file is accepted is kept out only by one that's already loaded, and isn't a
  // failure.
  claim if zone_file.parse_as returned _ {
    @zones.by_apex.has(wanted.name) and @sources[@sources.size - 1].status is not :refused(_)
  }

  @turn += 1
  name = wanted.name
  written = match wanted.source {
    :file(found) => found
    :lacking(unread) => return @refuse(unread.path, unread.reason, name)
  }

  path = root.name_of(written)
  bytes = root.read(written) catch e { return @refuse(path, e.reason, name) }
  file = zone_file.parse_as(name, bytes, includes.fetch(root, bytes)) catch e {
    return @refuse(path, "line {e.line}: {e.message}", name)
  }

  @add_zone(path, name, file)
}

// Returns whether this file beats the one that its zone is loaded from, if there is one.
fn Loader.prefers(self, path: Str, file: ZoneFile) -> Bool {
  holder = @sources[@holders.get(file.zone.apex) else return true]
  :loaded(held) = holder.status else panic("a zone's holder is listed as loaded")
  Candidate {
    turn: @turn,
    serial: file.zone.serial(),
    record_count: file.record_count,
    path,
  }.beats(Candidate {
    turn: held.turn,
    serial: held.serial,
    record_count: held.record_count,
    path: holder.path,
  })
}

fn Loader.add_zone(edit self, path: Str, take configured_as: Name?, take file: ZoneFile) {
  apex = file.zone.apex
  if not @prefers(path, file) {
    return @sources.push(Source { path, configured_as, status: :passed_over(apex) })
  }

  if @holders.get(apex) is some(row) { @sources[row].status = :passed_over(apex) }

  summary = Summary {
    apex,
    turn: @turn,
    serial: file.zone.serial(),
    record_count: file.record_count,
    remarks: file.remarks,
    included: file.included,
  }

  @holders[apex] = @sources.size
  @sources.push(Source { path, configured_as, status: :loaded(summary) })
  @zones.put(take file.zone, path)
}

pub fn Loader.refuse(edit self, path: Str, take reason: Text, take configured_as: Name? = none) {
  @sources.push(Source { path, configured_as, status: :refused(reason) })
}

fn file_name_in(path: Str) -> Str { path.cut_last('/').1 else path }
