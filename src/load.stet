// Loads the zone files that the user or a configuration named. One that can't be used is left out
// and reported, so its zone is unknown and the rest can still be browsed.
import io
import ./assembly { ZoneFile }
import ./includes
import ./ledger { Ledger, Source, Summary }
import ./names { Name }
import ./precedence { Candidate }
import ./root { Root }
import ./views { Wanted }
import ./zone_file
import ./zones { Zones }

pub type Loader {
  pub readonly zones: Zones = Zones.new(),
  pub readonly ledger: Ledger = Ledger.new(),
  // Each PATH and each of the configuration's zones begins a new one.
  turn: Int = 0,
}
  claim every apex: Name { @ledger.holders.has(apex) == @zones.by_apex.has(apex) }
  claim every source in @ledger.sources {
    if source.status is :loaded(summary) { summary.turn <= @turn }
  }

pub fn Loader.new() -> Loader { Loader {} }

// Loads a file, or each file that's directly in a folder and isn't hidden.
pub fn Loader.add_path(edit self, path: Path, root: read Root? = none) {
  // It takes no zone from an earlier PATH.
  claim (old @ledger.sources).is_prefix_of(@ledger.sources)

  @turn += 1
  details = io.stat(path) catch e { return @refuse(path.display(), "{e.reason}") }
  if details?.kind != :folder { return @add_file(path, root) }

  listed = io.list_names(path) catch e { return @refuse(path.display(), "{e.reason}") }
  for file_name in listed {
    if file_name.starts_with(".") { continue }

    inner: Path = "{path}/{file_name}"
    found = io.stat(inner) catch e {
      @refuse(inner.display(), "{e.reason}")
      continue
    }

    // A broken link is tried too, so that it's reported.
    if found?.kind is none | some(:file) { @add_file(inner, root) }
  }
}

fn Loader.add_file(edit self, path: Path, root: read Root?) {
  bytes = io.read(path) catch e { return @refuse(path.display(), "{e.reason}") }
  @add_contents(path.display(), bytes, root.map(found => includes.fetch(found, bytes)))
}

// Adds a file to the current turn.
pub fn Loader.add_contents(edit self, path: Str, bytes: [u8], files: includes.Files? = none) {
  // The file is listed. If it's the best so far for its zone, all of it is used, and otherwise
  // nothing is.
  claim @ledger.sources.size == (old @ledger.sources).size + 1
  claim if zone_file.parse(file_name_in(path), bytes, files) returns file
      and (old self).is_best_so_far(path, file) {
    @newest().status is :loaded(_)
      and @zones.by_apex.get(file.zone.apex) is some(added)
      and identical(added, file.zone)
      and @ledger.path_of(file.zone.apex) == path
      and every other: Name {
        other == file.zone.apex
          or identical(@zones.by_apex.get(other), (old @zones).by_apex.get(other))
      }
  } else {
    @newest().status is not :loaded(_) and identical(@zones, old @zones)
  }

  // Only a file that has a mistake counts as a failure.
  claim (@newest().status is :refused(_))
    == not (zone_file.parse(file_name_in(path), bytes, files) returns _)

  // No earlier row changes, but for that of a file in the same folder whose place this one takes.
  claim every at, earlier in old @ledger.sources {
    @ledger.sources[at] == earlier
      or (earlier.status is :loaded(displaced)
        and displaced.turn == @turn
        and @newest().status is :loaded(summary)
        and @ledger.sources[at] == Source { ..earlier, status: :passed_over(summary.apex) })
  }

  file = zone_file.parse(file_name_in(path), bytes, files) catch e {
    return @refuse(path, "line {e.line}: {e.message}")
  }

  @add_zone(path, none, file)
}

// Loads a zone of a configuration's, or lists it with the reason that it can't be.
pub fn Loader.add_wanted(edit self, root: Root, wanted: Wanted) {
  // The zone is listed by name. Either all that was read for it is added under that name, or else
  // nothing is.
  claim (old @ledger.sources).is_prefix_of(@ledger.sources)
    and @ledger.sources.size == (old @ledger.sources).size + 1
  claim @newest().configured_as == wanted.name
  claim match @newest().status {
    :loaded(_) => not (old @zones).by_apex.has(wanted.name)
      and @zones.by_apex.get(wanted.name) is some(added)
      and (any zone_file.parse_as returned file { identical(added, file.zone) })
      and every other: Name {
        other == wanted.name
          or identical(@zones.by_apex.get(other), (old @zones).by_apex.get(other))
      }
    :passed_over(apex) => apex == wanted.name and identical(@zones, old @zones)
    :refused(_) => identical(@zones, old @zones)
  }

  claim never uses files except [Root.read]

  // A zone whose file is accepted is kept out only by one that's already loaded, and isn't a
  // failure.
  claim if zone_file.parse_as returned _ {
    @zones.by_apex.has(wanted.name) and @newest().status is not :refused(_)
  }

  @turn += 1
  name = wanted.name
  written = match wanted.location {
    :file(found) => found
    :lacking(unread) => return @refuse(unread.path, unread.reason, name)
  }

  path = root.name_of(written)
  bytes = root.read(written) catch e { return @refuse(path, e.reason, name) }
  file = zone_file.parse_as(name, bytes, includes.fetch(root, bytes)) catch e {
    return @refuse(path, "line {e.line}: {e.message}", name)
  }

  @add_zone(path, name, file)
}

fn Loader.add_zone(edit self, path: Str, take configured_as: Name?, take file: ZoneFile) {
  summary = Summary {
    apex: file.zone.apex,
    turn: @turn,
    serial: file.zone.serial(),
    record_count: file.record_count,
    remarks: take file.remarks,
    included: take file.included,
  }

  if @ledger.accept(path, configured_as, summary) { @zones.put(take file.zone) }
}

pub fn Loader.refuse(edit self, path: Str, take reason: Text, take configured_as: Name? = none) {
  @ledger.refuse(path, reason, configured_as)
}

fn file_name_in(path: Str) -> Str { path.cut_last('/').1 else path }

spec fn Loader.newest(self) -> Source { @ledger.sources[@ledger.sources.size - 1] }

spec fn Loader.is_best_so_far(self, path: Str, file: ZoneFile) -> Bool {
  candidate = Candidate {
    turn: @turn,
    serial: file.zone.serial(),
    record_count: file.record_count,
    path,
  }

  @ledger.prefers(file.zone.apex, candidate)
}
