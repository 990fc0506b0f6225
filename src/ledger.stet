// What became of each file that was tried, and so which one each zone is loaded from.
import ./names { Name }
import ./precedence { Candidate }

// `turn` is when the file was loaded, as `precedence` counts.
pub data Summary {
  apex: Name,
  turn: Int,
  serial: u32,
  record_count: Int,
  remarks: List<Text>,
  included: List<Text>,
}

pub type Status =
  | loaded(Summary)
  | passed_over(Name)  // it would load, but another file is used for this zone
  | refused(Text)

// `configured_as` is the zone that a configuration asked for, whether or not it was loaded.
pub data Source { path: Text, configured_as: Name?, status: Status }

// One file may serve many zones, so its path alone doesn't tell them apart.
pub fn Source.title(self) -> Text {
  if @configured_as is some(zone) { "{zone} in {@path}" } else { @path }
}

pub type Ledger {
  // These are in the order that they were tried.
  pub readonly sources: List<Source> = [],
  // For each zone, the place among the sources of the file that it's loaded from.
  pub readonly holders: Map<Name, Size> = Map(),
}
  // Each zone has one file that's listed as loaded.
  claim every apex, row in @holders {
    @sources.get(row) is some(source) and source.status is :loaded(summary) and summary.apex == apex
  }

  claim every at, source in @sources {
    match source.status {
      :loaded(summary) => @holders.get(summary.apex) == at
      :passed_over(apex) => @holders.has(apex)
      :refused(_) => true
    }
  }

pub fn Ledger.new() -> Ledger { Ledger {} }

// Returns the path that a loaded zone's answers give.
pub fn Ledger.path_of(self, apex: Name) -> Str {
  from self

  claim every source in @sources {
    if source.status is :loaded(summary) and summary.apex == apex { result == source.path }
  }

  @sources[@holders[apex]].path
}

// Returns whether this beats the file that the zone is loaded from, if there is one.
pub fn Ledger.prefers(self, apex: Name, candidate: Candidate) -> Bool {
  row = @holders.get(apex) else return true
  :loaded(held) = @sources[row].status else panic("a zone's holder is listed as loaded")
  candidate.beats(held.candidate(@sources[row].path))
}

fn Summary.candidate(self, path: Str) -> Candidate {
  Candidate { turn: @turn, serial: @serial, record_count: @record_count, path }
}

// Lists a file that has no mistake, and returns whether its zone is now to be loaded from it.
pub fn Ledger.accept(
  edit self,
  path: Str,
  take configured_as: Name?,
  take summary: Summary,
) -> Bool {
  apex = summary.apex
  if not @prefers(apex, summary.candidate(path)) {
    @sources.push(Source { path, configured_as, status: :passed_over(apex) })
    return false
  }

  if @holders.get(apex) is some(row) { @sources[row].status = :passed_over(apex) }
  @holders[apex] = @sources.size
  @sources.push(Source { path, configured_as, status: :loaded(summary) })
  true
}

pub fn Ledger.refuse(edit self, path: Str, take reason: Text, take configured_as: Name?) {
  @sources.push(Source { path, configured_as, status: :refused(reason) })
}
