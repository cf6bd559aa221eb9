// A slow model of how one vessel's insulation is judged, written from the rules alone. It sees only
// the liquid that was lost in each second, and whether a lid was open or settling then.
pub data InsulationModel {
  hour: List<Int> = [],      // each second's percentage, in the unfinished hour of evidence
  averages: List<Int> = [],  // of all the whole hours
  run: List<Bool> = [],      // for each second since one at or under 500%, whether it counts
  is_suspect: Bool = false,
}

pub fn InsulationModel.observe(edit self, lost: Int, rated: Int, is_dry: Bool, is_disturbed: Bool) {
  if lost > 5 * rated { @run.push(not is_disturbed) } else { @run.clear() }

  if not is_disturbed and (not is_dry or 2 * lost > 3 * rated) {
    @hour.push((100 * lost).ceil_div(rated))
  }

  if @hour.size == 3_600 {
    average = @hour.sum() / 3_600
    @hour.clear()
    @averages.push(average)
    if average <= 150 { @is_suspect = false }
    if @averages.last_items(3).count(each => each > 150) == 3 { @is_suspect = true }
  }

  if @run.count(counts => counts) >= 300 { @is_suspect = true }
}

// The vessel's inputs 6 and 7.
pub fn InsulationModel.inputs(self) -> List<Int> {
  [@averages.last() else 0, if @is_suspect { 1 } else { 0 }]
}
