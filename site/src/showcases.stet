// The part of the world that says where and how each run is shown. Whatever is done for both boxes
// is done in a loop over `showcases`.
part of world

// An exhibit, and the box that it's in.
pub data Showcase {
  exhibit: read Exhibit,
  is_kept: Bool,
  view: Projection,
  since_pour: F32 = long_ago,
  spotlight: Spotlight = Spotlight {},
}

// The live run's comes first, and then any kept run's, which is never poured or dimmed.
pub fn World.showcases(self) -> List<Showcase> {
  live = Showcase {
    exhibit: @live,
    is_kept: false,
    view: @camera.on_box(),
    since_pour: @since_pour,
    spotlight: @spotlight,
  }

  kept = @kept else return [live]
  [live, Showcase { exhibit: kept.exhibit, is_kept: true, view: @camera.on_kept() }]
}

pub fn Showcase.rig(self) -> Rig { Rig.around(@exhibit.timeline, @view) }

// Where a cell is in the window, unless it has been shaved off or this run never laid it.
pub fn Showcase.pixel_of(self, cell: Cell) -> Vec2? {
  if cell >= @exhibit.timeline.after.size { return none }
  @view.to_window(try @exhibit.timeline.place_of(cell))
}
