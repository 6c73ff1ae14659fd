// A run as the text that outlasts a reload. Its boxes would fill the browser's storage, so the text
// has just enough to make the same pushes again, and to tell that they came out the same.
import json { Json }
import ./beds { Bed, Dye }
import ./history { History }
import ./markers { Marker, Paint }
import ./runs { Run }
import ./sand { Cell }
import ./sandbox { Sandbox, full_travel }

// `heights` are those of the columns after any shaving, and `work` is that of the push that led
// here. `wet` has the beds that are wet for the next one.
data SavedStage { heights: List<Size>, shaved: Size, work: Int?, wet: List<Dye> = [] }
data SavedMarker { paint: Paint, touches: List<List<Cell>> }

data SavedRun {
  beds: List<Bed>,
  laying: u32,
  stages: List<SavedStage>,
  markers: List<SavedMarker>,
  is_windy: Bool,
}

SavedRun is Json { is_saved = true }

pub fn to_text(run: Run) -> Text { json.encode(describe(run)) }

// Anything but a run that comes out just as it was described is none.
pub fn from_text(text: Str) -> Run? {
  saved = try json.try_decode<SavedRun>(text)
  history = try replay(saved)
  var markers = List<Marker>()
  for marker in saved.markers {
    if markers.any(other => other.paint == marker.paint) { return none }
    markers.push(try repaint(marker, history.box().sand.cell_count()))
  }

  run = Run { history, markers, is_windy: saved.is_windy }
  if describe(run) == saved { run } else { none }
}

fn describe(run: Run) -> SavedRun {
  SavedRun {
    beds: run.history.box().beds,
    laying: run.history.box().laying,
    stages: run.history.stages.map(stage => SavedStage {
      heights: stage.box.sand.columns.map(column => column.size),
      shaved: stage.box.sand.shaved.size,
      work: stage.slip?.work,
      wet: wet_dyes(stage.box),
    }),
    markers: run.markers.map(marker => SavedMarker {
      paint: marker.paint,
      touches: marker.touches(),
    }),
    is_windy: run.is_windy,
  }
}

fn wet_dyes(box: Sandbox) -> List<Dye> {
  var dyes = List<Dye>()
  for index, bed in box.beds {
    if box.wet[index] { dyes.push(bed.dye) }
  }

  dyes
}

// The wind and the blade only ever take the tops of columns, so the heights stand for them both.
fn replay(saved: SavedRun) -> History? {
  dyes = Set.of(saved.beds.map(bed => bed.dye))
  if dyes.size == 0 or dyes.size != saved.beds.size { return none }
  if not 1 <= saved.stages.size <= full_travel + 1 { return none }

  var history = History.new(Sandbox.new(saved.beds, saved.laying))
  for pushes, stage in saved.stages {
    history.go_to(pushes, false)
    if stage.heights.size != history.box().sand.columns.size { return none }
    history.shave(stage.heights)
    for index, bed in saved.beds {
      is_wet = stage.wet.has(bed.dye)
      if is_wet == history.box().wet[index] { continue }
      if not bed.can_be_wet() { return none }
      history.set_wet(index, is_wet)
    }
  }

  history
}

fn repaint(saved: SavedMarker, cell_count: Size) -> Marker? {
  var marker = Marker.new(saved.paint)
  for touch in saved.touches {
    cell = try touch.first()
    if cell >= cell_count or not marker.add(cell, touch[1..]) { return none }
  }

  marker
}
