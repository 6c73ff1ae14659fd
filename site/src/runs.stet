// A run: all that there is to it, how it's shown, and how it's kept beside the live one.
import ./history { History }
import ./markers { Marker }
import ./paintwork { Paintwork }
import ./timeline { Timeline, pushes_begun }

// All that there is to an experiment. Its beds and its laying are in each of its boxes.
pub data Run { history: History, markers: List<Marker>, is_windy: Bool }

// A run that's on show, whether it's live or kept. Each one that a world puts on show has a
// `serial` of its own.
pub data Exhibit { serial: Int, timeline: Timeline, paintwork: Paintwork = Paintwork.new() }

// The run as far as it's shown. A push that's under way counts as made.
pub fn Exhibit.run(self) -> Run {
  Run { history: @timeline.history, markers: @paintwork.markers, is_windy: @timeline.is_windy }
}

// This changes whenever the sand or its paint does.
pub type Edition = (Int, Int, Int)

pub fn Exhibit.edition(self) -> Edition { (@serial, @timeline.edition, @paintwork.edition) }

// Brings the markers' tears and gaps up to date.
pub fn Exhibit.survey(edit self) { @paintwork.survey(@timeline) }

// No method changes `run`. The exhibit shows it, with its wall pulled back as far as the live one.
pub type Kept { pub readonly run: Frozen<Run>, pub readonly exhibit: Exhibit }
  // At each push, a kept run shows exactly the box that it had there, with the paint that it had.
  claim @exhibit.timeline.history.is_start_of(@run.history)
  claim identical(@exhibit.paintwork.markers, @run.markers)
    and @exhibit.timeline.is_windy == @run.is_windy

// Shows a run beside a wall that has moved this far.
pub fn Kept.new(run: Run, serial: Int, travel: F32) -> Kept {
  claim result.run.value == run
  claim result.exhibit.timeline.pushes() == min(pushes_begun(travel), run.history.pushes())

  var timeline = Timeline.new(run.history.stages[0].box)
  timeline.is_windy = run.is_windy
  exhibit = Exhibit { serial, timeline, paintwork: Paintwork.of(run.markers) }
  var kept = Kept { run: Frozen.of(run), exhibit }
  kept.follow(travel)
  kept
}

pub fn Kept.last_push(self) -> Int { @run.history.pushes() }

// Its wall follows the live one both ways, and stands still past its last push.
pub fn Kept.follow(edit self, travel: F32) {
  claim identical(@run, old @run)
  claim @exhibit.timeline.pushes() == min(pushes_begun(travel), @last_push())

  @exhibit.timeline.retrace(@run.history, travel)
  @exhibit.survey()
}
