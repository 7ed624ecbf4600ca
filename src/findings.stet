// What the latest check of each draft found, and whose publications are to blame. A draft is
// rechecked as part of every publication, so whatever is new or worse is that publication's doing.
import server/store
import ./calendar { Span, week }
import ./names { Name }
import ./problems { has_worsened, Problem }
import ./roster { Roster }
import ./staffing { Need, Post }
import ./working_time { Week }

pub data Cause { planner: Name, publication: Int }

// A problem with no causes is the planner's own.
pub data Finding {
  problem: Problem,
  causes: List<Cause>,

  // Those who are named until the whole problem is gone, if that isn't everyone.
  lasting: List<Cause>? = none,

  // Those who are named for as long as the duty lacks one kind of post.
  shares: List<Share> = [],
}

pub data Share { need: Need, causes: List<Cause> }

fn Finding.lasting_causes(self) -> List<Cause> { @lasting else @causes }

pub type Findings {
  rows: store.Table<(Name, Text), Finding> = store.Table(),  // by planner and the problem's id
}

pub Findings is store.Tables

pub fn Findings.new() -> Findings { Findings {} }

// Everyone's findings but this planner's are as they were.
pub spec fn Findings.differs_only_for(self, before: Findings, planner: Name) -> Bool {
  every key: (Name, Text) { key.0 == planner or @rows.row(key) == before.rows.row(key) }
}

pub spec fn Findings.is_same_for(self, before: Findings, planner: Name) -> Bool {
  every id: Text { @rows.row((planner, id)) == before.rows.row((planner, id)) }
}

// The planner has a finding for each of these problems, and for no other.
pub spec fn Findings.are_of(self, planner: Name, found: [Problem]) -> Bool {
  (every problem in found { @rows.row((planner, problem.id())) is not none }) and every id: Text {
    if @rows.row((planner, id)) is some(it) { found.has(it.problem) and it.problem.id() == id }
  }
}

// A problem that's as it was, in each of its weeks too, names nobody who wasn't already blamed for
// it.
pub spec fn Findings.spares_bystanders(self, before: Findings, planner: Name) -> Bool {
  every id: Text {
    if @rows.row((planner, id)) is some(it)
        and before.rows.row((planner, id)) is some(was)
        and @is_as_it_was(before, planner, it.problem, was.problem) {
      every cause in it.causes {
        was.causes.has(cause)
          or lasting_of(was).has(cause)
          or before.blames_week(planner, it.problem, cause)
      }
    }
  }
}

spec fn Findings.is_as_it_was(
  self,
  before: Findings,
  planner: Name,
  now: Problem,
  was: Problem,
) -> Bool {
  now.fault == was.fault and now.fault is not :shift(_, :unlisted(_)) and every id: Text {
    if @rows.row((planner, id)) is some(long) and is_week_of(long.problem, now) {
      before.rows.row((planner, id)) is some(then) and then.problem.fault == long.problem.fault
    }
  }
}

// Returns the findings that a planner is shown, by their ids. What's only kept for working out the
// blame is left out, so that a change to it sends no notice.
pub fn Findings.of(self, planner: Name) -> Map<Text, Finding> {
  var all = @all_of(planner)
  all.retain((_, finding) => finding.problem.is_listed())
  for _, edit finding in all {
    finding.problem.span = none
    finding.lasting = none
    finding.shares.clear()
  }

  all
}

fn Findings.all_of(self, planner: Name) -> Map<Text, Finding> {
  claim every id: Text { result.get(id) == @rows.row((planner, id)) }

  Map.of(@rows_of(planner), row => (row.0.1, row.1))
}

fn Findings.rows_of(self, planner: Name) -> List<((Name, Text), Finding)> {
  claim every row in result { row.0.0 == planner and @rows.row(row.0) == row.1 }
  claim every id: Text {
    if @rows.row((planner, id)) is some(finding) { result.has(((planner, id), finding)) }
  }

  claim every j in 0..result.size {
    every i in 0..j { result[i].0 < result[j].0 }
  }

  @rows.all().under(planner).to_list()
}

pub proof fn reads_only_own(one: Findings, other: Findings, owner: Name, planner: Name) {
  require other.differs_only_for(one, owner), planner != owner
  claim identical(one.all_of(planner), other.all_of(planner))
  claim identical(one.of(planner), other.of(planner))

  same_members_sorted(one.rows_of(planner), other.rows_of(planner), (a, b) => a.0 < b.0)
}

// Returns the ids of the vacancies that wouldn't be filled by the officers that they lacked at the
// last check. One may be no larger than it was, if a post was filled and another opened. After a
// planner's own edit, that only matters where a colleague is blamed.
pub fn Findings.new_vacancies(
  self,
  planner: Name,
  found: [Problem],
  cause: Cause?,
  preview: fn() -> Roster,
) -> Set<Text> {
  var changed = List<(Problem, List<Post>)>()
  for problem in found {
    :unfilled(lacks) = problem.fault else continue
    was = @rows.get((planner, problem.id())) else continue
    if cause is none and was.shares.is_empty() { continue }
    if was.problem.fault is :unfilled(lacked) and lacked != lacks {
      changed.push((problem, lacked))
    }
  }

  var ids = Set<Text>()
  if changed.is_empty() { return ids }

  view = preview()
  for (problem, lacked) in changed {
    duty = view.duty(problem.duty) else panic("only a duty that's there has vacancies")
    if not staffing.would_fill(duty.posts, view.crew(problem.duty), duty.span.end, lacked) {
      ids.add(problem.id())
    }
  }

  ids
}

// Returns the planners who have an `hours` problem that was saved without its weeks.
pub fn Findings.planners_without_weeks(self) -> Set<Name> {
  var planners = Set<Name>()
  for row in @rows.all() {
    problem = row.value().problem
    if problem.fault is :shift(_, :over_hours(_, _)) and problem.span is none {
      planners.add(row.key().0)
    }
  }

  planners
}

// No clashes are unlisted in this check or the last.
spec fn is_plain(before: Findings, planner: Name, found: [Problem]) -> Bool {
  (every problem in found { not is_backlog(problem) }) and every id: Text {
    if before.rows.row((planner, id)) is some(it) { not is_backlog(it.problem) }
  }
}

// Saves a new check of a planner's draft. `cause` is the publication that led to it, or none if the
// planner edited the draft. The vacancies whose ids are in `worsened` are worse, whatever their
// size.
pub fn Findings.update(
  edit self,
  planner: Name,
  found: [Problem],
  cause: Cause?,
  worsened: Set<Text>,
) {
  claim @differs_only_for(old self, planner) and @are_of(planner, found)

  // Each has the right causes, by the rule for its kind.
  claim every id: Text {
    if @rows.row((planner, id)) is some(it) {
      was = (old @rows).row((planner, id))
      is_blamed_fairly(it, was, cause, worsened.has(id), is_plain(old self, planner, found))
    }
  }

  claim @names_weeks(planner)

  // This holds whatever is in `worsened`.
  claim @spares_bystanders(old self, planner)

  earlier = @all_of(planner)
  findings = findings_of(found, earlier, cause, worsened)
  @replace(planner, earlier, findings)
}

fn Findings.replace(
  edit self,
  planner: Name,
  earlier: Map<Text, Finding>,
  findings: Map<Text, Finding>,
) {
  proved require every id: Text { earlier.get(id) == @rows.row((planner, id)) }
  claim @differs_only_for(old self, planner)
  claim every id: Text { @rows.row((planner, id)) == findings.get(id) }

  for id, finding in findings {
    invariant every it: Text {
      @rows.row((planner, it))
        == if findings.has(it) and not _rest.has(it) { findings.get(it) } else { earlier.get(it) }
    }

    if earlier.get(id) != finding { @rows.put((planner, id), finding) }
  }

  for id, _ in earlier {
    invariant every it: Text {
      @rows.row((planner, it))
        == if not findings.has(it) and _rest.has(it) { earlier.get(it) } else { findings.get(it) }
    }

    if not findings.has(id) { @rows.remove((planner, id)) }
  }
}

// Returns each problem with those who are to blame for it, by its id.
fn findings_of(
  found: [Problem],
  earlier: Map<Text, Finding>,
  cause: Cause?,
  worsened: Set<Text>,
) -> Map<Text, Finding> {
  spec has_no_backlog = (every it in found { not is_backlog(it) })
    and every _, it in earlier { not is_backlog(it.problem) }
  claim every problem in found { result.has(problem.id()) }
  claim every id: Text {
    if result.get(id) is some(it) {
      found.has(it.problem)
        and it.problem.id() == id
        and is_blamed_fairly(it, earlier.get(id), cause, worsened.has(id), has_no_backlog)
    }
  }

  claim every id: Text {
    if result.get(id) is some(it) and it.problem.fault is :shift(_, :over_hours(_, _)) {
      names_weeks_in(result, it)
    }
  }

  backlogs = backlogs_of(earlier, found)
  var findings = Map<Text, Finding>()
  for problem in found {
    invariant every id: Text {
      if findings.get(id) is some(it) {
        found.has(it.problem)
          and it.problem.id() == id
          and (it.problem.fault is :shift(_, :over_hours(_, _))
            or is_blamed_fairly(it, earlier.get(id), cause, worsened.has(id), has_no_backlog))
      }
    }

    id = problem.id()
    was = earlier.get(id)
    findings[id] = match problem.fault {
      :unfilled(_) => posts_finding(problem, was, cause, worsened.has(id))
      :shift(_, :over_hours(_, _)) => Finding { problem, causes: [] }
      else => {
        causes = backlog_causes(backlogs, problem, was, cause) else causes_of(problem, was, cause)
        Finding { problem, causes }
      }
    }
  }

  // A shift's hours come last, since they take their blame from its weeks.
  blame_hours(edit findings, earlier, cause)
  findings
}

spec fn is_blamed_fairly(
  it: Finding,
  was: Finding?,
  cause: Cause?,
  is_worsened: Bool,
  has_no_backlog: Bool,
) -> Bool {
  match it.problem.fault {
    :unfilled(_) => is_fair_by_post(it, was, cause, is_worsened)
    :shift(_, :over_hours(_, _)) => has_fair_lasting(it, was, cause)
    :shift(_, :unlisted(_)) => true
    :shift(_, :clash(_, _, _)) => if has_no_backlog or was is not none { is_fair(it, was, cause) }
    else => is_fair(it, was, cause)
  }
}

// The publication is named, or else a later one by the same planner.
spec fn is_named(causes: [Cause], cause: Cause) -> Bool {
  any it in causes {
    it.planner == cause.planner and it.publication >= cause.publication
  }
}

spec fn lasting_of(finding: Finding) -> [Cause] {
  if finding.lasting is some(causes) { causes } else { finding.causes }
}

// A publication is named exactly if it brings the problem or makes it worse, and then in place of
// its planner's earlier one. Nobody else is added or forgotten, and a planner's own edit names
// nobody.
spec fn is_fair(finding: Finding, was: Finding?, cause: Cause?) -> Bool {
  earlier = was else return finding.causes == if cause is some(it) { [it] } else { [] }
  latest = cause else return finding.causes == earlier.causes
  match has_worsened(earlier.problem.fault, finding.problem.fault) {
    some(true) => every it: Cause {
      finding.causes.has(it)
        == if it.planner == latest.planner { it == latest } else { earlier.causes.has(it) }
    }
    some(false) => finding.causes == earlier.causes
    none => true  // A problem's id has its kind.
  }
}

// Each planner is listed once, with the latest of their publications that's to blame.
fn causes_of(problem: Problem, was: Finding?, cause: Cause?) -> List<Cause> {
  claim is_fair(Finding { problem, causes: result }, was, cause)

  // Whatever counts as worse, nobody who was blamed is forgotten.
  claim if was is some(earlier) {
    every blamed in earlier.causes {
      any it in result { it.planner == blamed.planner }
    }
  }

  earlier = was else return if cause is some(it) { [it] } else { [] }
  latest = cause else return earlier.causes
  if not problem.is_worse_than(earlier.problem) { return earlier.causes }
  with_latest(earlier.causes, latest)
}

fn with_latest(causes: [Cause], latest: Cause) -> List<Cause> {
  causes.filter(it => it.planner != latest.planner) + [latest]
}

// Adds to `causes`, which has each planner's latest, oldest first.
fn add_causes(edit causes: List<Cause>, more: [Cause]) {
  claim every it in causes { (old causes).has(it) or more.has(it) }
  claim every it: Cause {
    if is_named(old causes, it) or more.has(it) { is_named(causes, it) }
  }

  for cause in more {
    if causes.any(it => it.planner == cause.planner and it.publication >= cause.publication) {
      continue
    }

    causes.retain(it => it.planner != cause.planner)
    causes.insert(causes.count(it => it.publication < cause.publication), cause)
  }
}

// ## Posts
// Each kind of post is blamed on its own, until the duty no longer lacks it.

spec fn is_fair_by_post(finding: Finding, was: Finding?, cause: Cause?, is_worsened: Bool) -> Bool {
  :unfilled(lacks) = finding.problem.fault else return false
  earlier = was
    else return finding.causes == (if cause is some(it) { [it] } else { [] })
      and lasting_of(finding).is_empty()
      and every post in lacks {
        if cause is some(it) { is_blamed_for(finding, post.need, it) }
      }

  if finding.problem.fault == earlier.problem.fault {
    return identical(finding, Finding { ..earlier, problem: finding.problem })
  }

  :unfilled(lacked) = earlier.problem.fault else return true  // A problem's id has its kind.
  is_worse = is_worsened or lacks.sum(post => post.count) > lacked.sum(post => post.count)

  // A publication that makes it worse is blamed for each kind that it leaves shorter, and nobody is
  // forgotten while their kind is vacant.
  keeps_blame = every post in lacks {
    (if is_worse and is_shorter(post, lacked) and cause is some(it) {
      is_blamed_for(finding, post.need, it)
    })
      and every share in earlier.shares {
        every it in share.causes {
          if share.need == post.need { is_blamed_for(finding, post.need, it) }
        }
      }
  }

  // Nobody else is named, unless their vacancy has only moved.
  adds_no_other = every it in finding.causes {
    lasting_of(earlier).has(it) or (is_worse and it == cause) or any share in earlier.shares {
      share.causes.has(it) and any post in lacks {
        post.need == share.need or (not is_worse and is_shorter(post, lacked))
      }
    }
  }

  keeps_blame and adds_no_other and lasting_of(finding) == lasting_of(earlier)
}

spec fn is_blamed_for(finding: Finding, need: Need, cause: Cause) -> Bool {
  is_named(finding.causes, cause)
    and any share in finding.shares { share.need == need and is_named(share.causes, cause) }
}

spec fn is_shorter(post: Post, lacked: [Post]) -> Bool {
  every it in lacked { it.need != post.need or it.count < post.count }
}

// A duty that lacks more officers in all is shorter of some kind, so whoever does that is named.
pub proof fn more_is_shorter(lacks: [Post], lacked: [Post]) {
  require lacks.all_distinct(post => post.need)
  claim if lacks.sum(post => post.count) > lacked.sum(post => post.count) {
    any post in lacks { is_shorter(post, lacked) }
  }

  decreases lacks.size

  if lacks.last() is some(last)
      and lacked.find_where(it => it.need == last.need and it.count >= last.count) is some(at) {
    more_is_shorter(lacks[..lacks.size - 1], lacked.without(at))
  }
}

fn posts_finding(problem: Problem, was: Finding?, cause: Cause?, is_worsened: Bool) -> Finding {
  claim result.problem == problem
  claim if problem.fault is :unfilled(_) { is_fair_by_post(result, was, cause, is_worsened) }

  latest: List<Cause> = if cause is some(it) { [it] } else { [] }
  earlier = was else {
    shares = if latest.is_empty() {
      []
    } else {
      problem.vacancies().map(post => Share { need: post.need, causes: latest })
    }

    return Finding { problem, causes: latest, lasting: [], shares }
  }

  if problem.fault == earlier.problem.fault { return Finding { ..earlier, problem } }

  // If the duty is no worse off, a vacancy has at most moved, as when an officer with two skills
  // changes posts. Its blame goes with it.
  blamed = if is_worsened or problem.is_worse_than(earlier.problem) {
    latest
  } else {
    earlier.shares
      .filter(it => problem.lack_of(it.need) < earlier.problem.lack_of(it.need))
      .flat_map(it => it.causes)
  }

  shares = problem.vacancies().map(post => share_of(post, earlier, blamed))
  prove every it in blamed {
    if not (is_worsened or problem.is_worse_than(earlier.problem)) {
      any share in earlier.shares { share.causes.has(it) }
    }
  }

  prove every share in shares {
    any post in problem.vacancies() {
      every it in share.causes {
        if earlier.problem.fault is :unfilled(lacked) {
          (is_shorter(post, lacked) and blamed.has(it))
            or any kept in earlier.shares { kept.need == post.need and kept.causes.has(it) }
        }
      }
    }
  }

  with_shares(problem, earlier.lasting_causes(), shares)
}

// `blamed` are those to add if the duty is now shorter of this kind of post.
fn share_of(post: Post, earlier: Finding, blamed: [Cause]) -> Share {
  claim result.need == post.need
  claim if earlier.problem.fault is :unfilled(lacked) and is_shorter(post, lacked) {
    every it in blamed { is_named(result.causes, it) }
  }

  claim every share in earlier.shares {
    every it in share.causes {
      if share.need == post.need { is_named(result.causes, it) }
    }
  }

  claim if earlier.problem.fault is :unfilled(lacked) {
    every it in result.causes {
      (is_shorter(post, lacked) and blamed.has(it))
        or any share in earlier.shares { share.need == post.need and share.causes.has(it) }
    }
  }

  var causes = earlier.shares.filter(it => it.need == post.need).flat_map(it => it.causes)
  if earlier.problem.vacancies().all(it => it.need != post.need or it.count < post.count) {
    add_causes(edit causes, blamed)
  }

  Share { need: post.need, causes }
}

fn with_shares(problem: Problem, lasting: [Cause], shares: [Share]) -> Finding {
  claim result.problem == problem and lasting_of(result) == lasting
  claim every share in shares {
    every it: Cause {
      if is_named(share.causes, it) { is_blamed_for(result, share.need, it) }
    }
  }

  claim every it in result.causes {
    lasting.has(it) or any share in shares { share.causes.has(it) }
  }

  var causes = copy lasting
  add_causes(edit causes, shares.flat_map(share => share.causes))
  Finding { problem, causes, lasting, shares: shares.filter(share => not share.causes.is_empty()) }
}

// ## Hours
// Each long week is blamed like any other problem, and a shift names whoever is blamed for its
// weeks.

spec fn is_week_of(long: Problem, shift: Problem) -> Bool {
  long.fault is :long_week(officer, it)
    and shift.fault is :shift(name, :over_hours(_, _))
    and name == officer
    and shift.span is some(span)
    and overlaps(it, span)
}

spec fn overlaps(it: Week, span: Span) -> Bool { span.start < it.end and it.end - week < span.end }

// Each shift names everyone who is blamed for one of its weeks, and besides them only those whose
// blame is lasting.
spec fn Findings.names_weeks(self, planner: Name) -> Bool {
  every id: Text {
    if @rows.row((planner, id)) is some(it) and it.problem.fault is :shift(_, :over_hours(_, _)) {
      (every cause: Cause {
        if @blames_week(planner, it.problem, cause) { is_named(it.causes, cause) }
      })
        and every cause in it.causes {
          lasting_of(it).has(cause) or @blames_week(planner, it.problem, cause)
        }
    }
  }
}

spec fn names_weeks_in(findings: Map<Text, Finding>, it: Finding) -> Bool {
  (every cause: Cause {
    if blames_week_in(findings, it.problem, cause) { is_named(it.causes, cause) }
  })
    and every cause in it.causes {
      lasting_of(it).has(cause) or blames_week_in(findings, it.problem, cause)
    }
}

spec fn blames_week_in(findings: Map<Text, Finding>, shift: Problem, cause: Cause) -> Bool {
  any id: Text {
    findings.get(id) is some(long) and is_week_of(long.problem, shift) and long.causes.has(cause)
  }
}

spec fn Findings.blames_week(self, planner: Name, shift: Problem, cause: Cause) -> Bool {
  any id: Text {
    @rows.row((planner, id)) is some(long)
      and is_week_of(long.problem, shift)
      and long.causes.has(cause)
  }
}

// A publication that brings the problem is named, and only its blame can be lasting.
spec fn has_fair_lasting(finding: Finding, was: Finding?, cause: Cause?) -> Bool {
  if was is some(earlier) { return lasting_of(finding) == lasting_of(earlier) }
  (every it in lasting_of(finding) { it == cause })
    and if cause is some(it) { is_named(finding.causes, it) }
}

data BlamedWeek { week: Week, causes: List<Cause> }

spec fn lists_week(weeks: Map<Name, List<BlamedWeek>>, it: Finding) -> Bool {
  if it.problem.fault is :long_week(officer, long) and not it.causes.is_empty() {
    weeks.get(officer) is some(listed)
      and any blamed in listed { blamed.week == long and blamed.causes == it.causes }
  }
}

spec fn lists_only_weeks_of(
  weeks: Map<Name, List<BlamedWeek>>,
  findings: Map<Text, Finding>,
) -> Bool {
  every officer: Name {
    if weeks.get(officer) is some(listed) {
      every blamed in listed {
        any id: Text {
          findings.get(id) is some(it)
            and it.problem.fault == :long_week(officer, blamed.week)
            and it.causes == blamed.causes
        }
      }
    }
  }
}

// Returns each officer's long weeks, except those that are the planner's own.
fn blamed_weeks(findings: Map<Text, Finding>) -> Map<Name, List<BlamedWeek>> {
  claim lists_only_weeks_of(result, findings)
  claim every id: Text {
    if findings.get(id) is some(it) { lists_week(result, it) }
  }

  var weeks = Map<Name, List<BlamedWeek>>()
  for _, it in findings {
    invariant every id: Text {
      if findings.get(id) is some(done) and not _rest.has(id) { lists_week(weeks, done) }
    }

    if it.problem.fault is :long_week(officer, long) and not it.causes.is_empty() {
      weeks.get_or_insert(officer, []).push(BlamedWeek { week: long, causes: it.causes })
    }
  }

  weeks
}

fn blame_hours(edit findings: Map<Text, Finding>, earlier: Map<Text, Finding>, cause: Cause?) {
  claim every id: Text {
    if (old findings).get(id) is some(was) and was.problem.fault is :shift(_, :over_hours(_, _)) {
      findings.get(id) is some(it)
        and it.problem == was.problem
        and has_fair_lasting(it, earlier.get(id), cause)
        and names_weeks_in(old findings, it)
    } else {
      findings.get(id) == (old findings).get(id)
    }
  }

  weeks = blamed_weeks(findings)
  spec before = findings
  for id, edit finding in findings {
    :shift(officer, :over_hours(_, _)) = finding.problem.fault else continue
    finding = hours_finding(finding.problem, earlier.get(id), cause, weeks.get(officer) else [])
    prove every it: Cause {
      if blames_week_in(before, finding.problem, it) { is_named(finding.causes, it) }
    }

    prove every it in finding.causes {
      lasting_of(finding).has(it) or blames_week_in(before, finding.problem, it)
    }
  }
}

fn hours_finding(problem: Problem, was: Finding?, cause: Cause?, weeks: [BlamedWeek]) -> Finding {
  claim result.problem == problem and has_fair_lasting(result, was, cause)
  claim problem.span is some(times) and every it in weeks {
    if overlaps(it.week, times) {
      every blamed in it.causes { is_named(result.causes, blamed) }
    }
  }

  claim problem.span is some(times) and every blamed in result.causes {
    lasting_of(result).has(blamed)
      or any it in weeks { overlaps(it.week, times) and it.causes.has(blamed) }
  }

  span = problem.span else panic("a check gives the times of a shift that's over its hours")
  var causes = List<Cause>()
  for it in weeks {
    if it.week.has_some_of(span) { add_causes(edit causes, it.causes) }
  }

  // A publication can move a shift into a long week and make that no longer. It still broke the
  // change, so it has to be named.
  lasting: List<Cause> = match (was, cause) {
    (some(earlier), _) => earlier.lasting_causes()
    (none, some(it)) if not causes.has(it) => [it]
    (none, _) => []
  }

  add_causes(edit causes, lasting)
  Finding { problem, causes, lasting }
}

// ## Shifts with more clashes than are listed
// There, a clash that comes into the list needn't be new, and one that leaves it needn't be gone.
// So the clashes that aren't listed in both checks are blamed as one.

data Backlog {
  unlisted: List<Cause>? = none,  // those who were blamed for the unlisted clashes, if it had any
  dropped: List<Cause> = [],      // those who were blamed for the ones that have now left the list
  growth: Int = 0,                // how many more minutes of rest they all lack now
}

fn is_backlog(problem: Problem) -> Bool { problem.fault is :shift(_, :unlisted(_)) }

// Returns the duty and the officer, if the problem is a lack of rest.
fn clashing_shift(problem: Problem) -> (Name, Name)? {
  :shift(officer, :clash(_, _, _) | :unlisted(_)) = problem.fault else return none
  (problem.duty, officer)
}

// Returns a backlog for each shift that has unlisted clashes in either check.
fn backlogs_of(earlier: Map<Text, Finding>, found: [Problem]) -> Map<(Name, Name), Backlog> {
  claim if not found.any(it => is_backlog(it))
      and every _, it in earlier { not is_backlog(it.problem) } {
    result.is_empty()
  }

  var backlogs = Map<(Name, Name), Backlog>()
  for problem in found {
    if not problem.is_listed() and clashing_shift(problem) is some(shift) {
      backlogs[shift] = Backlog { growth: problem.shortfall() }
    }
  }

  for _, was in earlier {
    if not was.problem.is_listed() and clashing_shift(was.problem) is some(shift) {
      edit backlog = backlogs.get_or_insert(shift, Backlog {})
      backlog.unlisted = was.causes
      backlog.growth -= was.problem.shortfall()
    }
  }

  if backlogs.is_empty() { return backlogs }

  var listed = Set<Text>()
  for problem in found {
    shift = clashing_shift(problem) else continue
    edit backlog = backlogs.get(shift) else continue
    id = problem.id()
    if problem.is_listed() and not earlier.has(id) { backlog.growth += problem.shortfall() }
    listed.add(id)
  }

  for id, was in earlier {
    if listed.has(id) or not was.problem.is_listed() { continue }
    shift = clashing_shift(was.problem) else continue
    edit backlog = backlogs.get(shift) else continue
    backlog.dropped.extend(was.causes)
    backlog.growth -= was.problem.shortfall()
  }

  backlogs
}

// Returns none if the problem isn't part of a backlog.
fn backlog_causes(
  backlogs: Map<(Name, Name), Backlog>,
  problem: Problem,
  was: Finding?,
  cause: Cause?,
) -> List<Cause>? {
  if backlogs.is_empty() or (problem.is_listed() and was is not none) { return none }
  backlog = try backlogs.get(try clashing_shift(problem))

  var blamed = copy backlog.unlisted else []
  if not problem.is_listed() { blamed.extend(backlog.dropped) }
  is_worse = backlog.unlisted is none or backlog.growth > 0
  if is_worse and cause is some(latest) { blamed.push(latest) }

  var causes = List<Cause>()
  for it in blamed.sorted_by(it => it.publication) { causes = with_latest(causes, it) }
  causes
}
