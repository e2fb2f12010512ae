// Which repairs will do, and which of them is preferred. A repair is a list that says of each flaw,
// in the order of the record, whether its group is taken.
import ./cover { Cover }
import ./finding { Finding }
import ./ring { Arc, Mm, Ring }
import ./standard { GrindOut }
import ./stretch { Survey }

// With more crowded flaws than this, the shortest repair isn't looked for.
pub const max_crowded = 12

// All that the choice of a repair hangs on.
pub data Job {
  survey: Survey,
  findings: List<Finding>,
  earlier: Cover,
  grind_out: GrindOut,
  stretch_allowance: Mm,
  repair_allowance: Mm,
}

pub fn Job.ring(self) -> Ring { @survey.flawed.ring }

// The indexes of the crowded flaws. One stands for all that have its position and length.
pub fn Job.crowded(self) -> List<Size> {
  var found = List<Size>()
  for index, finding in @findings {
    if finding.is_crowded and not found.any(it => @findings[it].flaw.arc == finding.flaw.arc) {
      found.push(index)
    }
  }

  found
}

pub fn Job.may_spare(self) -> Bool {
  @grind_out is :only_needed and @crowded().size <= max_crowded
}

// A group that goes all the way round starts at whichever flaw it was found from.
pub fn Job.are_grouped(self, a: Size, b: Size) -> Bool {
  require a < @findings.size, b < @findings.size

  (first, second, girth) = (@findings[a].group, @findings[b].group, @ring().girth)
  first == second or (first.length == girth and second.length == girth)
}

// The groups that every repair takes.
pub fn Job.required(self) -> List<Bool> {
  may_spare = @may_spare()
  @whole_groups(@findings.map(it => it.is_unsound or (it.is_crowded and not may_spare)))
}

// The repair that takes the groups of some flaws, and no others.
pub fn Job.whole_groups(self, flaws: [Bool]) -> List<Bool> {
  require flaws.size == @findings.size

  var taken = List.filled(flaws.size, false)
  for index, is_picked in flaws {
    if is_picked { taken = @with_group(taken, index) }
  }

  taken
}

pub fn Job.with_group(self, taken: [Bool], flaw: Size) -> List<Bool> {
  require taken.size == @findings.size, flaw < @findings.size

  List.filled_by(taken.size, index => taken[index] or @are_grouped(index, flaw))
}

// The metal that a repair grinds out.
pub fn Job.ground(self, taken: [Bool]) -> Cover {
  require taken.size == @findings.size

  var arcs = List<Arc>()
  for index, finding in @findings {
    if taken[index] and finding.breach is not none { arcs.push(finding.section) }
  }

  Cover { ring: @ring(), arcs }
}

// The flaws of the other groups. They count in full, even where they lie in a margin.
pub fn Job.left(self, taken: [Bool]) -> Cover {
  require taken.size == @findings.size

  var arcs = List<Arc>()
  for index, finding in @findings {
    if not taken[index] { arcs.push(finding.flaw.arc) }
  }

  Cover { ring: @ring(), arcs }
}
