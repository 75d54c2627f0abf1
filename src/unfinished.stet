// The transfers that one handheld has begun. It keeps the blocks of each, but a report has room to
// name only one, so the server remembers the others from earlier reports.
import /share/wire { Progress, Report }

pub type Unfinished { by_stop: Map<Int, Progress> = Map() }

pub fn Unfinished.new() -> Unfinished { Unfinished {} }

pub fn Unfinished.at(self, stop: Int) -> Progress? { @by_stop.get(stop) }

pub fn Unfinished.observe(edit self, report: Report) {
  claim every stop: Int {
    if report.progress_for(stop) is some(progress) { @at(stop) == progress }
  }

  // Any other transfer is kept as it was, until the handheld has its edition or a newer one.
  claim every stop: Int {
    if report.progress_for(stop) is none {
      earlier = (old self).at(stop)
      is_done = earlier is some(progress)
        and report.edition_for(stop) is some(held)
        and held >= progress.transfer.edition
      @at(stop) == if is_done { none } else { earlier }
    }
  }

  @by_stop.retain((stop, progress) => {
    held = report.edition_for(stop) else return true
    held < progress.transfer.edition
  })

  if report.progress is some(progress) { @by_stop.put(progress.transfer.stop, progress) }
}
