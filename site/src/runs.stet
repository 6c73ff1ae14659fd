// A run that's kept, to be shown beside the live one.
import ./history { History }
import ./markers { Marker }
import ./paintwork { Paintwork }
import ./timeline { Timeline, pushes_begun }

// All that there is to an experiment. Its beds and its laying are in each of its boxes.
pub data Run { history: History, markers: List<Marker>, is_windy: Bool }

// No method changes `run`. The other two show it, with its wall pulled back as far as the live one.
pub type Kept {
  pub readonly run: Frozen<Run>,
  pub readonly timeline: Timeline,
  pub readonly paintwork: Paintwork,
}
  // At each push, a kept run shows exactly the box that it had there, with the paint that it had.
  claim @timeline.history.is_start_of(@run.history)
  claim identical(@paintwork.markers, @run.markers) and @timeline.is_windy == @run.is_windy

// Shows a run beside a wall that has moved this far.
pub fn Kept.new(run: Run, travel: F32) -> Kept {
  claim result.run.value == run
  claim result.timeline.pushes() == min(pushes_begun(travel), run.history.pushes())

  var timeline = Timeline.new(run.history.stages[0].box)
  timeline.is_windy = run.is_windy
  var kept = Kept { run: Frozen.of(run), timeline, paintwork: Paintwork.of(run.markers) }
  kept.follow(travel)
  kept
}

pub fn Kept.last_push(self) -> Int { @run.history.pushes() }

// Its wall follows the live one both ways, and stands still past its last push.
pub fn Kept.follow(edit self, travel: F32) {
  claim identical(@run, old @run)
  claim @timeline.pushes() == min(pushes_begun(travel), @last_push())

  @timeline.retrace(@run.history, travel)
  @paintwork.survey(@timeline)
}
