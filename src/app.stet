// Where the user is, and what she can do there. This module knows nothing about the screen.
import ./atlas { Atlas }
import ./explain { Page }
import ./faults { Filter }
import ./ledger { Source }
import ./lookup
import ./names { Name }
import ./question { Question }
import ./records { Kind }

pub type Tab = names | filter(Filter) | files

// `complaint` says what was wrong with the last thing that was entered.
pub data Prompt { typed: Text = "", complaint: Text = "" }

pub type App {
  pub prompt: Prompt? = none,
  pub readonly tab: Tab = :names,
  // The selected row of each tab that has been used.
  rows: Map<Tab, Size> = Map(),
  // The list of names shows `place` in row 0, and then the names directly beneath it.
  pub readonly place: Name = names.root(),
  // The question that's explained beside that list.
  pub readonly asked: Name = names.root(),
  pub readonly kind: Kind = records.a,
  // This is shared because the App is copied at each key.
  pub readonly page: Frozen<Page> = Frozen.of(Page.new("")),
}

pub fn App.new(atlas: Atlas) -> App {
  require atlas.file_count() > 0

  var app = App {}
  app.refresh(atlas)
  app
}

pub fn App.row(self) -> Size { @rows.get(@tab) else 0 }

pub fn App.row_count(self, atlas: Atlas) -> Size {
  match @tab {
    :names => atlas.labels_beneath(@place).size + 1
    :filter(filter) => atlas.faults_in(filter).size
    :files => atlas.file_count()
  }
}

pub fn App.name_in_row(self, atlas: Atlas, row: Size) -> Name {
  if row == 0 { @place } else { @place.child(atlas.labels_beneath(@place)[row - 1]) }
}

pub fn App.switch_to(edit self, atlas: Atlas, tab: Tab) {
  @tab = tab
  @refresh(atlas)
}

pub fn App.select(edit self, atlas: Atlas, row: Size) {
  @rows[@tab] = row
  if @tab is :names { @asked = @name_in_row(atlas, row) }
  @refresh(atlas)
}

// Goes down into the selected name, if any names lie beneath it, or to a fault's or a file's.
pub fn App.enter(edit self, atlas: Atlas) {
  match @tab {
    :names => {
      name = @name_in_row(atlas, @row())
      if atlas.labels_beneath(name).is_empty() { return }

      @place = name
      @select(atlas, 1)
    }
    :filter(filter) => {
      fault = atlas.faults_in(filter).get(@row()) else return
      @open(atlas, Question { name: fault.subject, kind: fault.kind })
    }
    :files => {
      :loaded(summary) = atlas.file_in_row(@row()).status else return
      @open(atlas, Question { name: summary.apex, kind: @kind })
    }
  }
}

pub fn App.go_up(edit self, atlas: Atlas) {
  if @tab is :names { @open(atlas, Question { name: @place, kind: @kind }) }
}

// Explains any name, and selects it in the list, or else the nearest name above it that's there.
pub fn App.open(edit self, atlas: Atlas, take wanted: Question) {
  (@place, @rows[:names]) = (names.root(), 0)
  for depth in 1..=wanted.name.depth() {
    position = atlas.position(wanted.name.ancestor(depth)) else break
    (@place, @rows[:names]) = (wanted.name.ancestor(depth - 1), position + 1)
  }

  (@asked, @kind) = (wanted.name, wanted.kind)
  @switch_to(atlas, :names)
}

pub fn App.submit_prompt(edit self, atlas: Atlas) {
  edit prompt = @prompt else return
  wanted = question.parse(prompt.typed, @kind) catch e {
    prompt.complaint = e.message
    return
  }

  @prompt = none
  @open(atlas, wanted)
}

// Asks for the next type, or with -1 the one before. After one that was typed, it starts again.
pub fn App.step_kind(edit self, atlas: Atlas, step: Int) {
  next = if atlas.kinds.find(@kind) is some(at) {
    (at + step).floor_mod(atlas.kinds.size)
  } else {
    0
  }

  @kind = atlas.kinds[next]
  @refresh(atlas)
}

fn App.refresh(edit self, atlas: Atlas) {
  @page = Frozen.of(match @tab {
    :names => name_page(atlas, @asked, @kind)
    :filter(filter) => fault_page(atlas, filter, @row())
    :files => file_page(atlas, atlas.file_in_row(@row()))
  })
}

fn name_page(atlas: Atlas, name: Name, kind: Kind) -> Page {
  claim result.lines.first() is some(first)
    and explain.announces(first.text, lookup.look_up(atlas.zones, name, kind).outcome())
  claim explain.warns_of(result.lines, lookup.look_up(atlas.zones, name, kind), atlas.warnings)

  var page = Page.new("{name} {kind.mnemonic()}")
  page.explain(atlas.zones, atlas.ledger, name, kind, atlas.warnings)
  page
}

fn fault_page(atlas: Atlas, filter: Filter, row: Size) -> Page {
  found = atlas.faults_in(filter)
  if found.is_empty() {
    var page = Page.new(filter.title)
    page.say(0, :good, "None were found in the zones that are loaded.")
    return page
  }

  fault = found[row]
  var page = Page.new("{row + 1} of {found.size}: {fault.subject}")
  page.say(0, :bad, fault.sentence)
  page.begin_section("Looking up {fault.evidence.name} {fault.evidence.kind.mnemonic()}")
  page.explain(atlas.zones, atlas.ledger, fault.evidence.name, fault.evidence.kind)
  page
}

fn file_page(atlas: Atlas, source: Source) -> Page {
  var page = Page.new(source.title())
  match source.status {
    :loaded(summary) => {
      count = summary.record_count.with_noun("record", "records")
      page.say(0, :good, "LOADED: {count} of the zone {summary.apex}")
      for remark in summary.remarks { page.say(0, :warning, remark) }
      if not summary.included.is_empty() { page.begin_section("Included files") }
      for path in summary.included { page.say(1, :plain, path) }
    }
    :passed_over(apex) => {
      page.say(0, :unsure, "PASSED OVER: the zone {apex} comes from {atlas.ledger.path_of(apex)}")
      page.say(0, :plain, "An earlier PATH wins over a later one, and over the configuration.")
      page.say(0, :plain, "A folder's files go by largest serial, then most records, then name.")
    }
    :refused(reason) => {
      page.say(0, :bad, "NOT LOADED: {reason}")
      page.say(0, :plain, match source.configured_as {
        some(zone) => "Nothing in this file is used for the zone {zone}"
        none => "Nothing in this file is used for any answer."
      })
    }
  }

  page
}
