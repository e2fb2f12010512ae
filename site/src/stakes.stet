// What hangs on one flaw's depth, which the inspector is shown before measuring it.
import ./assessment { Assessment }
import ./finding { Finding, depth_limit, is_too_deep }
import ./joint { Depth, Flaw, Reading }
import ./promises { fills_in_depths, unasked_depths_never_matter }
import ./zero_mark { is_same_metal, same_length }

// What becomes of the flaw itself if it's within its limit. One that lies in another's section goes
// either way, and only its own margins are at stake. While there are more depths to ask for, any
// of those might take it, or move a section that only relieves a stretch.
pub type Outlook = stays | may_stay | goes_anyway

pub data Stakes { limit: Reading, outlook: Outlook, if_within: Assessment, if_deeper: Assessment }

pub fn stakes_of(found: Assessment, flaw: Flaw) -> Stakes {
  require found.joint.flaws.has(flaw)

  if_within = supposing(found, flaw, :measured(0.0))
  Stakes {
    limit: depth_limit(found.joint.pipe.wall, found.standard.limits(flaw.kind)),
    outlook: outlook_for(flaw, if_within),
    if_within,
    if_deeper: supposing(found, flaw, :unmeasurable),
  }
}

fn outlook_for(flaw: Flaw, if_within: Assessment) -> Outlook {
  require if_within.joint.ring().holds(flaw.arc)

  is_settled = if_within.verdict is :accept | :repair(_)
  certain = if is_settled { if_within.taken } else { if_within.job.required() }
  if if_within.job.ground(certain).has_all(flaw.arc) { return :goes_anyway }
  if is_settled { :stays } else { :may_stay }
}

fn supposing(found: Assessment, flaw: Flaw, depth: Depth) -> Assessment {
  require found.joint.flaws.has(flaw), found.joint.pipe.allows(depth)
  claim is_answered(found, result, flaw, depth)

  var joint = copy found.joint
  joint.set_depth(flaw.number, depth) catch _ { panic("the flaw is on record, and the depth fits") }
  Assessment(joint, found.standard)
}

// `later` is the same joint under the same standard, once this depth is recorded for the flaw.
spec fn is_answered(found: Assessment, later: Assessment, flaw: Flaw, depth: Depth) -> Bool {
  later.standard == found.standard
    and later.joint.pipe == found.joint.pipe
    and later.joint.earlier_repairs == found.joint.earlier_repairs
    and later.joint.flaws.size == found.joint.flaws.size
    and every index, it in found.joint.flaws {
      later.joint.flaws[index] == if it.number == flaw.number { Flaw { ..it, depth } } else { it }
    }
}

// Whatever is measured, what follows is the outcome that was shown for that side of the limit.
pub proof fn the_stakes_come_true(found: Assessment, later: Assessment, flaw: Flaw, depth: Depth) {
  require found.joint.flaws.has(flaw), depth is not :unknown, is_answered(found, later, flaw, depth)

  spec stakes = stakes_of(found, flaw)
  spec shown = if depth is :measured(reading) and reading <= stakes.limit {
    stakes.if_within
  } else {
    stakes.if_deeper
  }

  claim later.verdict == shown.verdict and later.to_grind.length() == shown.to_grind.length()
  claim every place in 0..found.joint.ring().girth {
    later.to_grind.has(place) == shown.to_grind.has(place)
  }

  same_outcome(later, shown)
}

// A flaw that's said to stay is still in the pipe at the end, however the other depths turn out.
pub proof fn a_flaw_that_stays_is_never_taken(found: Assessment, last: Assessment, flaw: Flaw) {
  require found.joint.flaws.has(flaw)

  spec stakes = stakes_of(found, flaw)

  require stakes.outlook is :stays, fills_in_depths(stakes.if_within, last)

  claim last.verdict is :accept | :repair(_) and not last.to_grind.has_all(flaw.arc)

  unasked_depths_never_matter(stakes.if_within, last)
}

// A reading only counts for which side of the limit it's on.
proof fn same_outcome(a: Assessment, b: Assessment) {
  require b.standard == a.standard, b.joint.pipe == a.joint.pipe
  require b.joint.earlier_repairs == a.joint.earlier_repairs,
    b.joint.flaws.size == a.joint.flaws.size
  require every index, flaw in a.joint.flaws {
    (other, limits) = (b.joint.flaws[index], a.standard.limits(flaw.kind))
    other.kind == flaw.kind
      and other.arc == flaw.arc
      and (other.depth is :unknown) == (flaw.depth is :unknown)
      and is_too_deep(other.depth, a.joint.pipe.wall, limits)
        == is_too_deep(flaw.depth, a.joint.pipe.wall, limits)
  }

  claim b.verdict == a.verdict and b.to_grind.length() == a.to_grind.length()
  claim every place in 0..a.joint.ring().girth { b.to_grind.has(place) == a.to_grind.has(place) }

  prove b.survey.flawed == a.survey.flawed
  prove b.survey == a.survey
  prove every index, finding in a.findings {
    b.findings[index] == Finding { ..finding, flaw: b.joint.flaws[index] }
  }

  same_length(a.to_grind, b.to_grind, 0)
  same_length(a.all_repairs, b.all_repairs, 0)
}
