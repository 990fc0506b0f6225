// Where the user is, and what she can do there. This module knows nothing about the screen.
import ./atlas { Atlas }
import ./explain { Page }
import ./names { Name }
import ./question { Question }
import ./records { Kind }

// `complaint` says what was wrong with the last thing that was entered.
pub data Prompt { typed: Text = "", complaint: Text = "" }

pub type App {
  pub prompt: Prompt? = none,
  // The list shows `place` in row 0, and then the names directly beneath it.
  pub readonly place: Name = names.root(),
  pub readonly row: Size = 0,
  // The question that `page` answers.
  pub readonly asked: Name = names.root(),
  pub readonly kind: Kind = records.a,
  // This is shared because the App is copied at each key.
  pub readonly page: Frozen<Page> = Frozen.of(Page.new()),
}

pub fn App.new(atlas: Atlas) -> App {
  var app = App {}
  app.select(atlas, 0)
  app
}

pub fn App.row_count(self, atlas: Atlas) -> Size { atlas.labels_beneath(@place).size + 1 }

pub fn App.name_in_row(self, atlas: Atlas, row: Size) -> Name {
  if row == 0 { @place } else { @place.child(atlas.labels_beneath(@place)[row - 1]) }
}

pub fn App.select(edit self, atlas: Atlas, row: Size) {
  @row = row
  @asked = @name_in_row(atlas, row)
  @refresh(atlas)
}

// Goes down into the selected name, if any names lie beneath it, and selects the first of them.
pub fn App.go_down(edit self, atlas: Atlas) {
  name = @name_in_row(atlas, @row)
  if atlas.labels_beneath(name).is_empty() { return }

  @place = name
  @select(atlas, 1)
}

pub fn App.go_up(edit self, atlas: Atlas) { @open(atlas, Question { name: @place, kind: @kind }) }

// Explains any name, and selects it in the list, or else the nearest name above it that's there.
pub fn App.open(edit self, atlas: Atlas, take wanted: Question) {
  (@place, @row) = (names.root(), 0)
  for depth in 1..=wanted.name.depth() {
    position = atlas.position(wanted.name.ancestor(depth)) else break
    (@place, @row) = (wanted.name.ancestor(depth - 1), position + 1)
  }

  (@asked, @kind) = (wanted.name, wanted.kind)
  @refresh(atlas)
}

pub fn App.submit_prompt(edit self, atlas: Atlas) {
  edit prompt = @prompt else return
  wanted = question.parse(prompt.typed, @kind) catch e {
    prompt.complaint = e.message
    return
  }

  @prompt = none
  @open(atlas, wanted)
}

// Asks for the next type, or with -1 the one before. After one that was typed, it starts again.
pub fn App.step_kind(edit self, atlas: Atlas, step: Int) {
  next = if atlas.kinds.find(@kind) is some(at) {
    (at + step).floor_mod(atlas.kinds.size)
  } else {
    0
  }

  @kind = atlas.kinds[next]
  @refresh(atlas)
}

fn App.refresh(edit self, atlas: Atlas) {
  @page = Frozen.of(explain.explain(atlas.zones, @asked, @kind))
}
