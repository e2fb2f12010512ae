// What hangs on one flaw's depth, which the inspector is shown before measuring it.
import ./assessment { Assessment }
import ./deeper_flaws { fills_in_depths, required_sections_never_move, unasked_depths_never_matter }
import ./finding { depth_limit }
import ./joint { Depth, Flaw, Reading }
import ./same_flaws { same_outcome }

// What becomes of the flaw itself if it's within its limit. One that lies in another's section goes
// either way, and only its own margins are at stake. While there are more depths to ask for, any
// of those might take it, or move a section that only relieves a stretch.
pub type Outlook = stays | may_stay | goes_anyway

pub data Stakes { limit: Reading, outlook: Outlook, if_within: Assessment, if_deeper: Assessment }

pub fn stakes_of(found: Assessment, flaw: Flaw) -> Stakes {
  require found.joint.flaws.has(flaw)

  if_within = supposing(found, flaw, :measured(0.0))
  Stakes {
    limit: depth_limit(found.joint.pipe.wall, found.standard.limits(flaw.kind)),
    outlook: outlook_for(flaw, if_within),
    if_within,
    if_deeper: supposing(found, flaw, :unmeasurable),
  }
}

fn outlook_for(flaw: Flaw, if_within: Assessment) -> Outlook {
  require if_within.joint.ring().holds(flaw.arc)

  if if_within.verdict is :accept | :repair(_) {
    return if if_within.to_grind.has_all(flaw.arc) { :goes_anyway } else { :stays }
  }

  certain = if_within.job.ground(if_within.job.required())
  if certain.has_all(flaw.arc) { :goes_anyway } else { :may_stay }
}

fn supposing(found: Assessment, flaw: Flaw, depth: Depth) -> Assessment {
  require found.joint.flaws.has(flaw), found.joint.pipe.allows(depth)
  claim is_answered(found, result, flaw, depth)

  var joint = copy found.joint
  joint.set_depth(flaw.number, depth) catch _ { panic("the flaw is on record, and the depth fits") }
  Assessment(joint, found.standard)
}

// `later` is the same joint under the same standard, once this depth is recorded for the flaw.
spec fn is_answered(found: Assessment, later: Assessment, flaw: Flaw, depth: Depth) -> Bool {
  later.standard == found.standard
    and later.joint.pipe == found.joint.pipe
    and later.joint.tape_start() == found.joint.tape_start()
    and later.joint.earlier_repairs == found.joint.earlier_repairs
    and later.joint.flaws.size == found.joint.flaws.size
    and every index, it in found.joint.flaws {
      later.joint.flaws[index] == if it.number == flaw.number { Flaw { ..it, depth } } else { it }
    }
}

// Whatever is measured, what follows is the outcome that was shown for that side of the limit.
pub proof fn the_stakes_come_true(found: Assessment, later: Assessment, flaw: Flaw, depth: Depth) {
  require found.joint.flaws.has(flaw), depth is not :unknown, is_answered(found, later, flaw, depth)
  require stakes_of(found, flaw) returns _

  spec stakes = stakes_of(found, flaw)
  spec shown = if depth is :measured(reading) and reading <= stakes.limit {
    stakes.if_within
  } else {
    stakes.if_deeper
  }

  claim later.verdict == shown.verdict and later.to_grind.length() == shown.to_grind.length()
  claim every place in 0..found.joint.ring().girth {
    later.to_grind.has(place) == shown.to_grind.has(place)
  }

  same_outcome(later, shown)
}

// A flaw that's said to stay is still in the pipe at the end, however the other depths turn out.
pub proof fn a_flaw_that_stays_is_never_taken(found: Assessment, last: Assessment, flaw: Flaw) {
  require found.joint.flaws.has(flaw)

  spec stakes = stakes_of(found, flaw)

  require stakes.outlook is :stays, fills_in_depths(stakes.if_within, last)

  claim last.verdict is :accept | :repair(_) and not last.to_grind.has_all(flaw.arc)

  unasked_depths_never_matter(stakes.if_within, last)
}

// Nor is one that's said to go with a repair ever left out of the sections.
pub proof fn a_flaw_that_goes_is_never_left(found: Assessment, last: Assessment, flaw: Flaw) {
  require found.joint.flaws.has(flaw)

  spec stakes = stakes_of(found, flaw)

  require stakes.outlook is :goes_anyway, fills_in_depths(stakes.if_within, last)

  claim last.to_grind.has_all(flaw.arc)

  if stakes.if_within.verdict is :accept | :repair(_) {
    unasked_depths_never_matter(stakes.if_within, last)
  } else {
    required_sections_never_move(stakes.if_within, last)
  }
}
