// Works out whom each problem names, by comparing a check of a draft with the one before it.
import ./calendar { Span, week }
import ./names { Name }
import ./problems { has_worsened, Problem }
import ./roster { Roster }
import ./staffing { Need, Post }
import ./working_time { Week }

pub data Cause { planner: Name, publication: Int }

// A problem with no causes is the planner's own.
pub data Finding {
  problem: Problem,
  causes: List<Cause>,

  // Those who are named until the whole problem is gone, if that isn't everyone.
  lasting: List<Cause>? = none,

  // Those who are named for as long as the duty lacks one kind of post.
  shares: List<Share> = [],
}

pub data Share { need: Need, causes: List<Cause> }

fn Finding.lasting_causes(self) -> List<Cause> { @lasting else @causes }

// Returns each problem with those who are to blame for it, by its id. `view` is the roster that
// they were found in.
pub fn findings_of(
  found: [Problem],
  view: Roster,
  earlier: Map<Text, Finding>,
  cause: Cause?,
) -> Map<Text, Finding> {
  spec lists_every_clash = (every it in found { not is_unlisted(it) })
    and every _, it in earlier { not is_unlisted(it.problem) }
  claim every problem in found { result.has(problem.id()) }
  claim every id: Text {
    if result.get(id) is some(it) {
      is_worsened = has_new_vacancy(it.problem, earlier.get(id), cause, view)
      found.has(it.problem)
        and it.problem.id() == id
        and is_blamed_fairly(it, earlier.get(id), cause, is_worsened, lists_every_clash)
    }
  }

  // A caller's claims can name this call too, since it doesn't panic.
  claim every id: Text {
    if result.get(id) is some(it) {
      has_new_vacancy(it.problem, earlier.get(id), cause, view) returns _
    }
  }

  claim every id: Text {
    if result.get(id) is some(it) and it.problem.fault is :shift(_, :over_hours(_, _)) {
      names_weeks_in(result, it)
    }
  }

  unlisted = unlisted_by_shift(earlier, found)
  var findings = Map<Text, Finding>()
  for problem in found {
    invariant every id: Text {
      if findings.get(id) is some(it) {
        is_worsened = has_new_vacancy(it.problem, earlier.get(id), cause, view)
        found.has(it.problem)
          and it.problem.id() == id
          and (it.problem.fault is :shift(_, :over_hours(_, _))
            or is_blamed_fairly(it, earlier.get(id), cause, is_worsened, lists_every_clash))
      }
    }

    id = problem.id()
    was = earlier.get(id)
    findings[id] = match problem.fault {
      :unfilled(_) => posts_finding(problem, was, cause, has_new_vacancy(problem, was, cause, view))
      :shift(_, :over_hours(_, _)) => Finding { problem, causes: [] }
      else => {
        causes = unlisted_causes(unlisted, problem, was, cause) else causes_of(problem, was, cause)
        Finding { problem, causes }
      }
    }
  }

  // A shift's hours come last, since they take their blame from its weeks.
  blame_hours(edit findings, earlier, cause)
  findings
}

pub spec fn is_blamed_fairly(
  it: Finding,
  was: Finding?,
  cause: Cause?,
  is_worsened: Bool,
  lists_every_clash: Bool,
) -> Bool {
  match it.problem.fault {
    :unfilled(_) => is_fair_by_post(it, was, cause, is_worsened)
    :shift(_, :over_hours(_, _)) => has_fair_lasting(it, was, cause)
    :shift(_, :unlisted(_)) => true
    :shift(_, :clash(_, _, _)) => if lists_every_clash or was is not none {
      is_fair(it, was, cause)
    }
    else => is_fair(it, was, cause)
  }
}

// The publication is named, or else a later one by the same planner.
pub spec fn is_named(causes: [Cause], cause: Cause) -> Bool {
  any it in causes {
    it.planner == cause.planner and it.publication >= cause.publication
  }
}

pub spec fn lasting_of(finding: Finding) -> [Cause] {
  if finding.lasting is some(causes) { causes } else { finding.causes }
}

// A publication is named exactly if it brings the problem or makes it worse, and then in place of
// its planner's earlier one. Nobody else is added or forgotten, and a planner's own edit names
// nobody.
spec fn is_fair(finding: Finding, was: Finding?, cause: Cause?) -> Bool {
  earlier = was else return finding.causes == if cause is some(it) { [it] } else { [] }
  latest = cause else return finding.causes == earlier.causes
  match has_worsened(earlier.problem.fault, finding.problem.fault) {
    some(true) => every it: Cause {
      finding.causes.has(it)
        == if it.planner == latest.planner { it == latest } else { earlier.causes.has(it) }
    }
    some(false) => finding.causes == earlier.causes
    none => true  // A problem's id has its kind.
  }
}

// Each planner is listed once, with the latest of their publications that's to blame.
fn causes_of(problem: Problem, was: Finding?, cause: Cause?) -> List<Cause> {
  claim is_fair(Finding { problem, causes: result }, was, cause)

  // Whatever counts as worse, nobody who was blamed is forgotten.
  claim if was is some(earlier) {
    every blamed in earlier.causes {
      any it in result { it.planner == blamed.planner }
    }
  }

  earlier = was else return if cause is some(it) { [it] } else { [] }
  latest = cause else return earlier.causes
  if not problem.is_worse_than(earlier.problem) { return earlier.causes }
  var causes = copy earlier.causes
  name_planner(edit causes, latest)
  causes
}

// A list of causes has each planner once, oldest first. So this one replaces its planner's last.
fn name_planner(edit causes: List<Cause>, cause: Cause) {
  causes.retain(it => it.planner != cause.planner)
  causes.insert(causes.count(it => it.publication < cause.publication), cause)
}

// Adds those of `more` whose planners aren't already named for the same publication or a later one.
fn add_causes(edit causes: List<Cause>, more: [Cause]) {
  claim every it in causes { (old causes).has(it) or more.has(it) }
  claim every it: Cause {
    if is_named(old causes, it) or more.has(it) { is_named(causes, it) }
  }

  for cause in more {
    is_stale = causes.any(it => it.planner == cause.planner and it.publication >= cause.publication)
    if not is_stale { name_planner(edit causes, cause) }
  }
}

// ## Posts
// Each kind of post is blamed on its own, until the duty no longer lacks it.

spec fn is_fair_by_post(finding: Finding, was: Finding?, cause: Cause?, is_worsened: Bool) -> Bool {
  :unfilled(lacks) = finding.problem.fault else return false
  earlier = was
    else return finding.causes == (if cause is some(it) { [it] } else { [] })
      and lasting_of(finding).is_empty()
      and (every post in lacks {
        if cause is some(it) and is_shorter(post, finding.problem.live_gaps) {
          is_blamed_for(finding, post.need, it)
        }
      })
      and every share in finding.shares {
        any post in lacks {
          post.need == share.need and is_shorter(post, finding.problem.live_gaps)
        }
      }

  if finding.problem.fault == earlier.problem.fault {
    return identical(finding, Finding { ..earlier, problem: finding.problem })
  }

  :unfilled(lacked) = earlier.problem.fault else return true  // A problem's id has its kind.
  is_worse = is_worsened or lacks.sum(post => post.count) > lacked.sum(post => post.count)

  // A publication that makes it worse is blamed for each kind that it leaves shorter, and nobody is
  // forgotten while their kind is vacant.
  keeps_blame = every post in lacks {
    (if is_worse and is_shorter(post, lacked) and cause is some(it) {
      is_blamed_for(finding, post.need, it)
    })
      and every share in earlier.shares {
        every it in share.causes {
          if share.need == post.need { is_blamed_for(finding, post.need, it) }
        }
      }
  }

  // Nobody else is named, unless their vacancy has only moved.
  adds_no_other = every it in finding.causes {
    lasting_of(earlier).has(it) or (is_worse and it == cause) or any share in earlier.shares {
      share.causes.has(it) and any post in lacks {
        post.need == share.need or (not is_worse and is_shorter(post, lacked))
      }
    }
  }

  keeps_blame and adds_no_other and lasting_of(finding) == lasting_of(earlier)
}

spec fn is_blamed_for(finding: Finding, need: Need, cause: Cause) -> Bool {
  is_named(finding.causes, cause)
    and any share in finding.shares { share.need == need and is_named(share.causes, cause) }
}

spec fn is_shorter(post: Post, lacked: [Post]) -> Bool {
  every it in lacked { it.need != post.need or it.count < post.count }
}

// A duty that lacks more officers in all is shorter of some kind, so whoever does that is named.
pub proof fn more_is_shorter(lacks: [Post], lacked: [Post]) {
  require lacks.all_distinct(post => post.need)
  claim if lacks.sum(post => post.count) > lacked.sum(post => post.count) {
    any post in lacks { is_shorter(post, lacked) }
  }

  decreases lacks.size

  if lacks.last() is some(last)
      and lacked.find_where(it => it.need == last.need and it.count >= last.count) is some(at) {
    more_is_shorter(lacks[..lacks.size - 1], lacked.without(at))
  }
}

// Returns whether the officers that the duty lacked at the last check would no longer fill it. Then
// it's worse off even if it lacks no more, as when one post was filled and another opened.
pub fn has_new_vacancy(problem: Problem, was: Finding?, cause: Cause?, view: Roster) -> Bool {
  :unfilled(lacks) = problem.fault else return false
  earlier = was else return false
  :unfilled(lacked) = earlier.problem.fault else return false

  // Matching is slow, and after a planner's own edit, it only matters where a colleague is blamed.
  if lacks == lacked or (cause is none and earlier.shares.is_empty()) { return false }

  duty = view.duty(problem.duty) else panic("only a duty that's there has vacancies")
  not staffing.would_fill(duty.posts, view.crew(problem.duty), duty.span.end, lacked)
}

// `is_worsened` says whether it has a new vacancy.
fn posts_finding(problem: Problem, was: Finding?, cause: Cause?, is_worsened: Bool) -> Finding {
  claim result.problem == problem
  claim if problem.fault is :unfilled(_) { is_fair_by_post(result, was, cause, is_worsened) }

  latest: List<Cause> = if cause is some(it) { [it] } else { [] }
  earlier = was else {
    // A vacancy that the live duty has too isn't what broke the draft.
    added = problem.vacancies().filter(post => {
      problem.live_gaps.all(it => it.need != post.need or it.count < post.count)
    })

    shares = if latest.is_empty() {
      []
    } else {
      added.map(post => Share { need: post.need, causes: latest })
    }

    return Finding { problem, causes: latest, lasting: [], shares }
  }

  if problem.fault == earlier.problem.fault { return Finding { ..earlier, problem } }

  // If the duty is no worse off, a vacancy has at most moved, as when an officer with two skills
  // changes posts. Its blame goes with it.
  blamed = if is_worsened or problem.is_worse_than(earlier.problem) {
    latest
  } else {
    earlier.shares
      .filter(it => problem.vacancies_for(it.need) < earlier.problem.vacancies_for(it.need))
      .flat_map(it => it.causes)
  }

  shares = problem.vacancies().map(post => share_of(post, earlier, blamed))
  prove every it in blamed {
    if not (is_worsened or problem.is_worse_than(earlier.problem)) {
      any share in earlier.shares { share.causes.has(it) }
    }
  }

  prove every share in shares {
    any post in problem.vacancies() {
      every it in share.causes {
        if earlier.problem.fault is :unfilled(lacked) {
          (is_shorter(post, lacked) and blamed.has(it))
            or any kept in earlier.shares { kept.need == post.need and kept.causes.has(it) }
        }
      }
    }
  }

  with_shares(problem, earlier.lasting_causes(), shares)
}

// `blamed` are those to add if the duty is now shorter of this kind of post.
fn share_of(post: Post, earlier: Finding, blamed: [Cause]) -> Share {
  claim result.need == post.need
  claim if earlier.problem.fault is :unfilled(lacked) and is_shorter(post, lacked) {
    every it in blamed { is_named(result.causes, it) }
  }

  claim every share in earlier.shares {
    every it in share.causes {
      if share.need == post.need { is_named(result.causes, it) }
    }
  }

  claim if earlier.problem.fault is :unfilled(lacked) {
    every it in result.causes {
      (is_shorter(post, lacked) and blamed.has(it))
        or any share in earlier.shares { share.need == post.need and share.causes.has(it) }
    }
  }

  var causes = earlier.shares.filter(it => it.need == post.need).flat_map(it => it.causes)
  if earlier.problem.vacancies().all(it => it.need != post.need or it.count < post.count) {
    add_causes(edit causes, blamed)
  }

  Share { need: post.need, causes }
}

fn with_shares(problem: Problem, lasting: [Cause], shares: [Share]) -> Finding {
  claim result.problem == problem and lasting_of(result) == lasting
  claim every share in shares {
    every it: Cause {
      if is_named(share.causes, it) { is_blamed_for(result, share.need, it) }
    }
  }

  claim every it in result.causes {
    lasting.has(it) or any share in shares { share.causes.has(it) }
  }

  var causes = copy lasting
  add_causes(edit causes, shares.flat_map(share => share.causes))
  Finding { problem, causes, lasting, shares: shares.filter(share => not share.causes.is_empty()) }
}

// ## Hours
// Each long week is blamed like any other problem, and a shift names whoever is blamed for its
// weeks.

pub spec fn is_week_of(long: Problem, shift: Problem) -> Bool {
  long.fault is :long_week(officer, it)
    and shift.fault is :shift(name, :over_hours(_, _))
    and name == officer
    and shift.span is some(span)
    and overlaps(it, span)
}

spec fn overlaps(it: Week, span: Span) -> Bool { span.start < it.end and it.end - week < span.end }

// The shift names everyone who is blamed for one of its weeks, and besides them only those whose
// blame is lasting.
spec fn names_weeks_in(findings: Map<Text, Finding>, it: Finding) -> Bool {
  (every cause: Cause {
    if blames_week_in(findings, it.problem, cause) { is_named(it.causes, cause) }
  })
    and every cause in it.causes {
      lasting_of(it).has(cause) or blames_week_in(findings, it.problem, cause)
    }
}

spec fn blames_week_in(findings: Map<Text, Finding>, shift: Problem, cause: Cause) -> Bool {
  any id: Text {
    findings.get(id) is some(long) and is_week_of(long.problem, shift) and long.causes.has(cause)
  }
}

// A publication that brings the problem is named, and only its blame can be lasting.
spec fn has_fair_lasting(finding: Finding, was: Finding?, cause: Cause?) -> Bool {
  if was is some(earlier) { return lasting_of(finding) == lasting_of(earlier) }
  (every it in lasting_of(finding) { it == cause })
    and if cause is some(it) { is_named(finding.causes, it) }
}

data BlamedWeek { week: Week, causes: List<Cause> }

spec fn lists_week(weeks: Map<Name, List<BlamedWeek>>, it: Finding) -> Bool {
  if it.problem.fault is :long_week(officer, long) and not it.causes.is_empty() {
    weeks.get(officer) is some(listed)
      and any blamed in listed { blamed.week == long and blamed.causes == it.causes }
  }
}

spec fn lists_only_weeks_of(
  weeks: Map<Name, List<BlamedWeek>>,
  findings: Map<Text, Finding>,
) -> Bool {
  every officer: Name {
    if weeks.get(officer) is some(listed) {
      every blamed in listed {
        any id: Text {
          findings.get(id) is some(it)
            and it.problem.fault == :long_week(officer, blamed.week)
            and it.causes == blamed.causes
        }
      }
    }
  }
}

// Returns each officer's long weeks, except those that are the planner's own.
fn blamed_weeks(findings: Map<Text, Finding>) -> Map<Name, List<BlamedWeek>> {
  claim lists_only_weeks_of(result, findings)
  claim every id: Text {
    if findings.get(id) is some(it) { lists_week(result, it) }
  }

  var weeks = Map<Name, List<BlamedWeek>>()
  for _, it in findings {
    invariant every id: Text {
      if findings.get(id) is some(done) and not _rest.has(id) { lists_week(weeks, done) }
    }

    if it.problem.fault is :long_week(officer, long) and not it.causes.is_empty() {
      weeks.get_or_insert(officer, []).push(BlamedWeek { week: long, causes: it.causes })
    }
  }

  weeks
}

fn blame_hours(edit findings: Map<Text, Finding>, earlier: Map<Text, Finding>, cause: Cause?) {
  claim every id: Text {
    if (old findings).get(id) is some(was) and was.problem.fault is :shift(_, :over_hours(_, _)) {
      findings.get(id) is some(it)
        and it.problem == was.problem
        and has_fair_lasting(it, earlier.get(id), cause)
        and names_weeks_in(old findings, it)
    } else {
      findings.get(id) == (old findings).get(id)
    }
  }

  weeks = blamed_weeks(findings)
  spec before = findings
  for id, edit finding in findings {
    :shift(officer, :over_hours(_, _)) = finding.problem.fault else continue
    finding = hours_finding(finding.problem, earlier.get(id), cause, weeks.get(officer) else [])
    prove every it: Cause {
      if blames_week_in(before, finding.problem, it) { is_named(finding.causes, it) }
    }

    prove every it in finding.causes {
      lasting_of(finding).has(it) or blames_week_in(before, finding.problem, it)
    }
  }
}

fn hours_finding(problem: Problem, was: Finding?, cause: Cause?, weeks: [BlamedWeek]) -> Finding {
  claim result.problem == problem and has_fair_lasting(result, was, cause)
  claim problem.span is some(times) and every it in weeks {
    if overlaps(it.week, times) {
      every blamed in it.causes { is_named(result.causes, blamed) }
    }
  }

  claim problem.span is some(times) and every blamed in result.causes {
    lasting_of(result).has(blamed)
      or any it in weeks { overlaps(it.week, times) and it.causes.has(blamed) }
  }

  span = problem.span else panic("a check gives the times of a shift that's over its hours")
  var causes = List<Cause>()
  for it in weeks {
    if it.week.has_some_of(span) { add_causes(edit causes, it.causes) }
  }

  // A publication can move a shift into a long week and make that no longer. It still broke the
  // change, so it has to be named.
  lasting: List<Cause> = match (was, cause) {
    (some(earlier), _) => earlier.lasting_causes()
    (none, some(it)) if not causes.has(it) => [it]
    (none, _) => []
  }

  add_causes(edit causes, lasting)
  Finding { problem, causes, lasting }
}

// ## Unlisted clashes
// If a shift has more clashes than it lists, one that comes into the list needn't be new, and one
// that leaves it needn't be gone. So the clashes that aren't listed in both checks are blamed as
// one.

data Unlisted {
  blamed: List<Cause>? = none,  // those who were blamed for them, if the last check had any
  dropped: List<Cause> = [],    // those who were blamed for the ones that have now left the list
  growth: Int = 0,              // how many more minutes of rest they all lack now
}

pub fn is_unlisted(problem: Problem) -> Bool { problem.fault is :shift(_, :unlisted(_)) }

// Returns the duty and the officer, if the problem is a lack of rest.
fn clashing_shift(problem: Problem) -> (Name, Name)? {
  :shift(officer, :clash(_, _, _) | :unlisted(_)) = problem.fault else return none
  (problem.duty, officer)
}

// This has each shift that has unlisted clashes in either check.
fn unlisted_by_shift(earlier: Map<Text, Finding>, found: [Problem]) -> Map<(Name, Name), Unlisted> {
  claim if not found.any(it => is_unlisted(it))
      and every _, it in earlier { not is_unlisted(it.problem) } {
    result.is_empty()
  }

  var by_shift = Map<(Name, Name), Unlisted>()
  for problem in found {
    if is_unlisted(problem) and clashing_shift(problem) is some(shift) {
      by_shift[shift] = Unlisted { growth: problem.shortfall() }
    }
  }

  for _, was in earlier {
    if is_unlisted(was.problem) and clashing_shift(was.problem) is some(shift) {
      edit unlisted = by_shift.get_or_insert(shift, Unlisted {})
      unlisted.blamed = was.causes
      unlisted.growth -= was.problem.shortfall()
    }
  }

  if by_shift.is_empty() { return by_shift }

  var listed = Set<Text>()
  for problem in found {
    shift = clashing_shift(problem) else continue
    edit unlisted = by_shift.get(shift) else continue
    id = problem.id()
    if not is_unlisted(problem) and not earlier.has(id) { unlisted.growth += problem.shortfall() }
    listed.add(id)
  }

  for id, was in earlier {
    if listed.has(id) or is_unlisted(was.problem) { continue }
    shift = clashing_shift(was.problem) else continue
    edit unlisted = by_shift.get(shift) else continue
    unlisted.dropped.extend(was.causes)
    unlisted.growth -= was.problem.shortfall()
  }

  by_shift
}

// Returns none unless the problem is a shift's unlisted clashes, or a clash that may have been one.
fn unlisted_causes(
  by_shift: Map<(Name, Name), Unlisted>,
  problem: Problem,
  was: Finding?,
  cause: Cause?,
) -> List<Cause>? {
  if by_shift.is_empty() or (not is_unlisted(problem) and was is not none) { return none }
  unlisted = try by_shift.get(try clashing_shift(problem))

  var causes = copy unlisted.blamed else []
  if is_unlisted(problem) { add_causes(edit causes, unlisted.dropped) }
  is_worse = unlisted.blamed is none or unlisted.growth > 0
  if is_worse and cause is some(latest) { name_planner(edit causes, latest) }
  causes
}
