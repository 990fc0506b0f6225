// Where the user is, and what she can do there. This module knows nothing about the screen.
import ./atlas { Atlas }
import ./explain { Page }
import ./names { Name }
import ./records { Kind }

pub type App {
  // The list shows `place` in row 0, and then the names directly beneath it.
  pub readonly place: Name = names.root(),
  pub readonly row: Size = 0,
  // The question that `page` answers.
  pub readonly asked: Name = names.root(),
  pub readonly kind: Kind = records.a,
  // This is shared because the App is copied at each key.
  pub readonly page: Frozen<Page> = Frozen.of(Page.new()),
}

pub fn App.new(atlas: Atlas) -> App {
  var app = App {}
  app.select(atlas, 0)
  app
}

pub fn App.row_count(self, atlas: Atlas) -> Size { atlas.labels_beneath(@place).size + 1 }

pub fn App.name_in_row(self, atlas: Atlas, row: Size) -> Name {
  if row == 0 { @place } else { @place.child(atlas.labels_beneath(@place)[row - 1]) }
}

pub fn App.select(edit self, atlas: Atlas, row: Size) {
  @row = row
  @asked = @name_in_row(atlas, row)
  @refresh(atlas)
}

// Goes down into the selected name, if any names lie beneath it, and selects the first of them.
pub fn App.go_down(edit self, atlas: Atlas) {
  name = @name_in_row(atlas, @row)
  if atlas.labels_beneath(name).is_empty() { return }

  @place = name
  @select(atlas, 1)
}

pub fn App.go_up(edit self, atlas: Atlas) {
  parent = @place.parent() else return @select(atlas, 0)
  row = atlas.labels_beneath(parent).find(@place.labels[parent.depth()])
    else panic("a place is listed beneath its parent")

  @place = parent
  @select(atlas, row + 1)
}

fn App.refresh(edit self, atlas: Atlas) {
  @page = Frozen.of(explain.explain(atlas.zones, @asked, @kind))
}
