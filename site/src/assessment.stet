// The verdict on a whole joint. The claims on Assessment say exactly what each of its fields is.
import ./cover { Cover, length_in_either, tally }
import ./finding { Finding, examine }
import ./joint { Joint }
import ./repair { Job, cost, has_required, is_chosen, is_whole_groups }
import ./ring { Mm }
import ./shortest { choose_repair }
import ./standard { Clause, Standard }
import ./stretch { Survey, loaded_stretch_has_a_flaw }

pub type Verdict = accept | repair(Clause) | cut_out | needs_depth

pub type Assessment {
  pub readonly joint: Joint,
  pub readonly standard: Standard,
  // The survey, the findings and the allowances, which don't depend on the repair that's chosen.
  pub readonly job: Job,
  // Whether the chosen repair takes each flaw's group, and the metal that it grinds out.
  pub readonly taken: List<Bool>,
  pub readonly to_grind: Cover,
  // What will have been repaired, now or earlier, and its length.
  pub readonly all_repairs: Cover,
  pub readonly repaired: Mm,
  pub readonly verdict: Verdict,
}
  claim @job.survey.flawed.ring == @joint.ring()
    and @job.survey.flawed.arcs.size == @joint.flaws.size
  claim every index, flaw in @joint.flaws { @job.survey.flawed.arcs[index] == flaw.arc }
  claim @job.survey.length == min(@standard.stretch, @joint.ring().girth)
  claim @job.findings.size == @joint.flaws.size
  claim every index, flaw in @joint.flaws {
    @job.findings[index] == examine(flaw, @job.survey, @joint.pipe.wall, @standard)
  }
  claim every finding in @job.findings { @joint.ring().holds(finding.section) }
  claim @job.earlier == @joint.repaired_earlier() and @job.grind_out == @standard.grind_out
  claim @job.stretch_allowance == @standard.stretch_allowance
  claim @job.tape_start == @joint.tape_start()
  claim @job.repair_allowance == @joint.ring().girth * @standard.repair_share / 100
  claim is_chosen(@job, @taken) and is_whole_groups(@job, @taken) and has_required(@job, @taken)
  claim @to_grind == @job.ground(@taken) and @to_grind.ring == @joint.ring()
  claim every place in 0..@joint.ring().girth {
    @to_grind.has(place) == any index, finding in @job.findings {
      @taken[index] and finding.breach is not none and @joint.ring().covers(finding.section, place)
    }
  }
  claim @all_repairs.ring == @joint.ring() and @repaired == @all_repairs.length()
  claim every place in 0..@joint.ring().girth {
    @all_repairs.has(place) == (@to_grind.has(place) or @joint.repaired_earlier().has(place))
  }
  claim @verdict == decide(@job, @to_grind, @repaired)

pub fn Assessment.new(joint: Joint, standard: Standard) -> Assessment {
  claim result.joint == joint and result.standard == standard

  job = Job(joint, standard)
  taken = choose_repair(job)
  to_grind = job.ground(taken)
  all_repairs = to_grind.joined(joint.repaired_earlier())
  repaired = all_repairs.length()
  verdict = decide(job, to_grind, repaired)
  Assessment { joint, standard, job, taken, to_grind, all_repairs, repaired, verdict }
}

// A depth that's unknown can only rule repairs out, so a joint that's already over its share is cut
// out without asking for any.
pub fn decide(job: Job, to_grind: Cover, repaired: Mm) -> Verdict {
  require to_grind.ring == job.ring()

  if repaired > job.repair_allowance { return :cut_out }
  if job.findings.any(finding => depth_matters(finding, to_grind)) { return :needs_depth }
  if first_broken(job.findings) is some(clause) { :repair(clause) } else { :accept }
}

// It doesn't if the flaw's section is being ground out anyway.
pub fn depth_matters(finding: Finding, to_grind: Cover) -> Bool {
  require to_grind.ring.holds(finding.section)

  finding.awaits_depth and not to_grind.has_all(finding.section)
}

pub fn first_broken(findings: [Finding]) -> Clause? {
  claim (result is none) == every finding in findings { finding.breach is none }
  claim if result is some(first) {
    (any finding in findings { finding.breach == some(first) }) and every finding in findings {
      if finding.breach is some(other) { Int(first) <= Int(other) }
    }
  }

  findings.filter_map(finding => finding.breach).min_by(clause => Int(clause))
}

// The flaws whose depth the inspector is asked for.
pub fn Assessment.questions(self) -> List<Finding> {
  claim result.is_empty() == (@verdict is not :needs_depth)
  claim every finding in result {
    @job.findings.has(finding) and depth_matters(finding, @to_grind)
  }

  claim every finding in @job.findings {
    if @verdict is not :cut_out and depth_matters(finding, @to_grind) { result.has(finding) }
  }

  if @verdict is :cut_out { return [] }
  @job.findings.filter(finding => depth_matters(finding, @to_grind))
}

// They're asked one at a time, since each answer may settle the rest.
pub fn Assessment.question(self) -> Finding? {
  claim (result is none) == (@verdict is not :needs_depth)
  claim if result is some(finding) { @questions().has(finding) }

  @questions().first()
}

// The most flaw that any stretch can hold once an overloaded weld has had only what's needed ground
// out. It's none for any other weld, verdict or setting.
pub fn Assessment.worst_after_repair(self) -> Mm? {
  spec left = @job.left(@taken)
  claim if result is some(most) {
    (every start in 0..@joint.ring().girth { tally(left, start, @job.survey.length) <= most })
      and any start in 0..@joint.ring().girth { tally(left, start, @job.survey.length) == most }
  }

  prove every start in 0..@joint.ring().girth {
    if left.arcs.is_empty() { tally(left, start, @job.survey.length) == 0 }
  } by {
    loaded_stretch_has_a_flaw(left, start, @job.survey.length)
  }

  prove if left.arcs.is_empty() { tally(left, 0, @job.survey.length) == 0 }
  if @standard.grind_out is :every_flaw or @verdict is not :repair(_) { return none }
  if not @job.findings.any(finding => finding.is_crowded) { return none }
  Survey(@job.left(@taken), @standard.stretch).worst()?.load else 0
}

// Whether the shortest repair was wanted, but too many flaws are crowded to look for it.
pub fn Assessment.is_too_crowded(self) -> Bool {
  @standard.grind_out is :only_needed and not @job.may_spare()
}

// The numbers of the other flaws that one acts with.
pub fn Assessment.neighbors(self, finding: Finding) -> List<Int> {
  others = @joint.flaws.filter(flaw => flaw.number != finding.flaw.number)
  others
    .filter(flaw => @joint.ring().covers(finding.group, flaw.arc.start))
    .map(flaw => flaw.number)
}

pub fn Verdict.clause(self) -> Clause {
  match self {
    :accept => :acceptance
    :repair(clause) => clause
    :cut_out => :cut_out
    :needs_depth => :depth
  }
}

pub proof fn cost_is_as_reported(found: Assessment) {
  claim cost(found.job, found.taken).excess == max(found.repaired - found.job.repair_allowance, 0)
  claim cost(found.job, found.taken).length == found.to_grind.length()

  prove found.repaired == length_in_either(found.to_grind, found.job.earlier)
}

pub proof fn taken_groups_are_ground_out(found: Assessment, index: Size) {
  require index < found.job.findings.size, found.taken[index]
  claim found.to_grind.has_all(found.job.findings[index].section)
  claim found.to_grind.has_all(found.job.findings[index].flaw.arc)

  prove found.to_grind.has_all(found.job.findings[index].section)
}

pub proof fn flawed_metal_is_ground_or_left(found: Assessment, place: Mm) {
  require place < found.joint.ring().girth, found.job.survey.flawed.has(place)
  claim found.to_grind.has(place) or found.job.left(found.taken).has(place)

  flawed = found.job.survey.flawed
  if flawed.arcs.find_where(arc => flawed.ring.covers(arc, place)) is some(index) {
    if found.taken[index] { taken_groups_are_ground_out(found, index) }
  }
}
