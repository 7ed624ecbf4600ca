// What the latest check of each draft found, and whose publications are to blame. A draft is
// rechecked as part of every publication, so whatever is new or worse is that publication's doing.
import server/store
import ./names { Name }
import ./problems { has_worsened, Problem }
import ./roster { Roster }
import ./staffing { Need, Post }
import ./working_time { Week }

pub data Cause { planner: Name, publication: Int }

// A problem with no causes is the planner's own.
pub data Finding {
  problem: Problem,
  causes: List<Cause>,

  // Those who are named until the whole problem is gone, if that isn't everyone.
  lasting: List<Cause>? = none,

  // Those who are named for as long as the duty lacks one kind of post.
  shares: List<Share> = [],
}

pub data Share { need: Need, causes: List<Cause> }

fn Finding.lasting_causes(self) -> List<Cause> { @lasting else @causes }

pub type Findings {
  rows: store.Table<(Name, Text), Finding> = store.Table(),  // by planner and the problem's id
}

pub Findings is store.Tables

pub fn Findings.new() -> Findings { Findings {} }

// Everyone's findings but this planner's are as they were.
pub spec fn Findings.differs_only_for(self, before: Findings, planner: Name) -> Bool {
  every key: (Name, Text) { key.0 == planner or @rows.row(key) == before.rows.row(key) }
}

// The planner has a finding for each of these problems, and for no other.
pub spec fn Findings.are_of(self, planner: Name, found: [Problem]) -> Bool {
  (every problem in found { @rows.row((planner, problem.id())) is not none }) and every id: Text {
    if @rows.row((planner, id)) is some(it) { found.has(it.problem) and it.problem.id() == id }
  }
}

// Returns the findings that a planner is shown, by their ids. What's only kept for working out the
// blame is left out, so that a change to it sends no notice.
pub fn Findings.of(self, planner: Name) -> Map<Text, Finding> {
  var all = @all_of(planner)
  all.retain((_, finding) => finding.problem.is_listed())
  for _, edit finding in all {
    finding.problem.span = none
    finding.lasting = none
    finding.shares.clear()
  }

  all
}

fn Findings.all_of(self, planner: Name) -> Map<Text, Finding> {
  claim every id: Text { result.get(id) == @rows.row((planner, id)) }

  Map.of(@rows_of(planner), row => (row.0.1, row.1))
}

fn Findings.rows_of(self, planner: Name) -> List<((Name, Text), Finding)> {
  claim every row in result { row.0.0 == planner and @rows.row(row.0) == row.1 }
  claim every id: Text {
    if @rows.row((planner, id)) is some(finding) { result.has(((planner, id), finding)) }
  }

  claim every j in 0..result.size {
    every i in 0..j { result[i].0 < result[j].0 }
  }

  @rows.all().under(planner).to_list()
}

pub proof fn reads_only_own(one: Findings, other: Findings, owner: Name, planner: Name) {
  require other.differs_only_for(one, owner), planner != owner
  claim identical(one.all_of(planner), other.all_of(planner))
  claim identical(one.of(planner), other.of(planner))

  same_members_sorted(one.rows_of(planner), other.rows_of(planner), (a, b) => a.0 < b.0)
}

// Returns the ids of the vacancies that wouldn't be filled by the officers that they lacked at the
// last check. One may be no larger than it was, if a post was filled and another opened. After a
// planner's own edit, that only matters where a colleague is blamed.
pub fn Findings.new_vacancies(
  self,
  planner: Name,
  found: [Problem],
  cause: Cause?,
  preview: fn() -> Roster,
) -> Set<Text> {
  var changed = List<(Problem, List<Post>)>()
  for problem in found {
    :unfilled(lacks) = problem.fault else continue
    was = @rows.get((planner, problem.id())) else continue
    if cause is none and was.shares.is_empty() { continue }
    if was.problem.fault is :unfilled(lacked) and lacked != lacks {
      changed.push((problem, lacked))
    }
  }

  var ids = Set<Text>()
  if changed.is_empty() { return ids }

  view = preview()
  for (problem, lacked) in changed {
    duty = view.duty(problem.duty) else panic("only a duty that's there has vacancies")
    if not staffing.would_fill(duty.posts, view.crew(problem.duty), duty.span.end, lacked) {
      ids.add(problem.id())
    }
  }

  ids
}

// Returns the planners who have an `hours` problem that was saved without its weeks.
pub fn Findings.planners_without_weeks(self) -> Set<Name> {
  var planners = Set<Name>()
  for row in @rows.all() {
    problem = row.value().problem
    if problem.fault is :shift(_, :over_hours(_, _)) and problem.span is none {
      planners.add(row.key().0)
    }
  }

  planners
}

// No clashes are unlisted in this check or the last.
spec fn is_plain(before: Findings, planner: Name, found: [Problem]) -> Bool {
  (every problem in found { not is_backlog(problem) }) and every id: Text {
    if before.rows.row((planner, id)) is some(it) { not is_backlog(it.problem) }
  }
}

// Saves a new check of a planner's draft. `cause` is the publication that led to it, or none if the
// planner edited the draft. The vacancies whose ids are in `worsened` are worse, whatever their
// size.
pub fn Findings.update(
  edit self,
  planner: Name,
  found: [Problem],
  cause: Cause?,
  worsened: Set<Text>,
) {
  claim @differs_only_for(old self, planner) and @are_of(planner, found)

  // Unless a shift has unlisted clashes, each problem that's blamed as a whole has the right
  // causes.
  claim if is_plain(old self, planner, found) {
    every id: Text {
      if @rows.row((planner, id)) is some(it)
          and it.problem.fault is not :shift(_, :over_hours(_, _)) | :unfilled(_) {
        is_fair(it, (old @rows).row((planner, id)), cause)
      }
    }
  }

  earlier = @all_of(planner)
  findings = findings_of(found, earlier, cause, worsened)
  for id, finding in findings {
    if earlier.get(id) != finding { @rows.put((planner, id), finding) }
  }

  for id, _ in earlier {
    if not findings.has(id) { @rows.remove((planner, id)) }
  }
}

// Returns each problem with those who are to blame for it, by its id.
fn findings_of(
  found: [Problem],
  earlier: Map<Text, Finding>,
  cause: Cause?,
  worsened: Set<Text>,
) -> Map<Text, Finding> {
  backlogs = backlogs_of(earlier, found)
  var findings = Map<Text, Finding>()
  for problem in found {
    if problem.fault is :shift(_, :over_hours(_, _)) { continue }
    id = problem.id()
    was = earlier.get(id)
    findings[id] = if problem.fault is :unfilled(_) {
      posts_finding(problem, was, cause, worsened.has(id))
    } else {
      causes = backlog_causes(backlogs, problem, was, cause) else causes_of(problem, was, cause)
      Finding { problem, causes }
    }
  }

  // A shift's hours come last, since they take their blame from its weeks.
  weeks = blamed_weeks(findings)
  for problem in found {
    :shift(officer, :over_hours(_, _)) = problem.fault else continue
    id = problem.id()
    findings[id] = hours_finding(problem, earlier.get(id), cause, weeks.get(officer) else [])
  }

  findings
}

// A publication is named exactly if it brings the problem or makes it worse, and then in place of
// its planner's earlier one. Nobody else is added or forgotten, and a planner's own edit names
// nobody.
spec fn is_fair(finding: Finding, was: Finding?, cause: Cause?) -> Bool {
  earlier = was else return finding.causes == if cause is some(it) { [it] } else { [] }
  latest = cause else return finding.causes == earlier.causes
  match has_worsened(earlier.problem.fault, finding.problem.fault) {
    some(true) => every it: Cause {
      finding.causes.has(it)
        == if it.planner == latest.planner { it == latest } else { earlier.causes.has(it) }
    }
    some(false) => finding.causes == earlier.causes
    none => true  // A problem's id has its kind.
  }
}

// Each planner is listed once, with the latest of their publications that's to blame.
fn causes_of(problem: Problem, was: Finding?, cause: Cause?) -> List<Cause> {
  claim is_fair(Finding { problem, causes: result }, was, cause)

  // Whatever counts as worse, nobody who was blamed is forgotten.
  claim if was is some(earlier) {
    every blamed in earlier.causes {
      any it in result { it.planner == blamed.planner }
    }
  }

  earlier = was else return if cause is some(it) { [it] } else { [] }
  latest = cause else return earlier.causes
  if not problem.is_worse_than(earlier.problem) { return earlier.causes }
  with_latest(earlier.causes, latest)
}

fn with_latest(causes: [Cause], latest: Cause) -> List<Cause> {
  causes.filter(it => it.planner != latest.planner) + [latest]
}

// Adds to `causes`, which has each planner's latest, oldest first.
fn add_causes(edit causes: List<Cause>, more: [Cause]) {
  for cause in more {
    if causes.any(it => it.planner == cause.planner and it.publication >= cause.publication) {
      continue
    }

    causes.retain(it => it.planner != cause.planner)
    causes.insert(causes.count(it => it.publication < cause.publication), cause)
  }
}

// ## Posts
// Each kind of post is blamed on its own, until the duty no longer lacks it.

fn posts_finding(problem: Problem, was: Finding?, cause: Cause?, is_worsened: Bool) -> Finding {
  earlier = was else Finding { problem: Problem { ..problem, fault: :unfilled([]) }, causes: [] }
  if problem.fault == earlier.problem.fault { return Finding { ..earlier, problem } }

  // If the duty is no worse off, a vacancy has at most moved, as when an officer with two skills
  // changes posts. Its blame goes with it.
  var blamed = List<Cause>()
  if is_worsened or problem.is_worse_than(earlier.problem) {
    if cause is some(it) { blamed.push(it) }
  } else {
    for share in earlier.shares {
      if problem.lack_of(share.need) < earlier.problem.lack_of(share.need) {
        add_causes(edit blamed, share.causes)
      }
    }
  }

  lasting = earlier.lasting_causes()
  var finding = Finding { problem, causes: lasting, lasting }
  for post in problem.vacancies() {
    var causes = copy earlier.shares.first_where(it => it.need == post.need)?.causes else []
    if post.count > earlier.problem.lack_of(post.need) { add_causes(edit causes, blamed) }
    if causes.is_empty() { continue }
    add_causes(edit finding.causes, causes)
    finding.shares.push(Share { need: post.need, causes })
  }

  finding
}

// ## Hours
// Each long week is blamed like any other problem, and a shift names whoever is blamed for its
// weeks.

data BlamedWeek { week: Week, causes: List<Cause> }

// Returns each officer's long weeks, except those that are the planner's own.
fn blamed_weeks(findings: Map<Text, Finding>) -> Map<Name, List<BlamedWeek>> {
  var weeks = Map<Name, List<BlamedWeek>>()
  for _, it in findings {
    if it.problem.fault is :long_week(officer, week) and not it.causes.is_empty() {
      weeks.get_or_insert(officer, []).push(BlamedWeek { week, causes: it.causes })
    }
  }

  weeks
}

fn hours_finding(problem: Problem, was: Finding?, cause: Cause?, weeks: [BlamedWeek]) -> Finding {
  span = problem.span else panic("a check gives the times of a shift that's over its hours")
  var causes = List<Cause>()
  for it in weeks {
    if it.week.has_some_of(span) { add_causes(edit causes, it.causes) }
  }

  // A publication can move a shift into a long week and make that no longer. It still broke the
  // change, so it has to be named.
  lasting: List<Cause> = match (was, cause) {
    (some(earlier), _) => earlier.lasting_causes()
    (none, some(it)) if not causes.has(it) => [it]
    (none, _) => []
  }

  add_causes(edit causes, lasting)
  Finding { problem, causes, lasting }
}

// ## Shifts with more clashes than are listed
// There, a clash that comes into the list needn't be new, and one that leaves it needn't be gone.
// So the clashes that aren't listed in both checks are blamed as one.

data Backlog {
  unlisted: List<Cause>? = none,  // those who were blamed for the unlisted clashes, if it had any
  dropped: List<Cause> = [],      // those who were blamed for the ones that have now left the list
  growth: Int = 0,                // how many more minutes of rest they all lack now
}

fn is_backlog(problem: Problem) -> Bool { problem.fault is :shift(_, :unlisted(_)) }

// Returns the duty and the officer, if the problem is a lack of rest.
fn clashing_shift(problem: Problem) -> (Name, Name)? {
  :shift(officer, :clash(_, _, _) | :unlisted(_)) = problem.fault else return none
  (problem.duty, officer)
}

// Returns a backlog for each shift that has unlisted clashes in either check.
fn backlogs_of(earlier: Map<Text, Finding>, found: [Problem]) -> Map<(Name, Name), Backlog> {
  claim if not found.any(it => is_backlog(it))
      and every _, it in earlier { not is_backlog(it.problem) } {
    result.is_empty()
  }

  var backlogs = Map<(Name, Name), Backlog>()
  for problem in found {
    if not problem.is_listed() and clashing_shift(problem) is some(shift) {
      backlogs[shift] = Backlog { growth: problem.shortfall() }
    }
  }

  for _, was in earlier {
    if not was.problem.is_listed() and clashing_shift(was.problem) is some(shift) {
      edit backlog = backlogs.get_or_insert(shift, Backlog {})
      backlog.unlisted = was.causes
      backlog.growth -= was.problem.shortfall()
    }
  }

  if backlogs.is_empty() { return backlogs }

  var listed = Set<Text>()
  for problem in found {
    shift = clashing_shift(problem) else continue
    edit backlog = backlogs.get(shift) else continue
    id = problem.id()
    if problem.is_listed() and not earlier.has(id) { backlog.growth += problem.shortfall() }
    listed.add(id)
  }

  for id, was in earlier {
    if listed.has(id) or not was.problem.is_listed() { continue }
    shift = clashing_shift(was.problem) else continue
    edit backlog = backlogs.get(shift) else continue
    backlog.dropped.extend(was.causes)
    backlog.growth -= was.problem.shortfall()
  }

  backlogs
}

// Returns none if the problem isn't part of a backlog.
fn backlog_causes(
  backlogs: Map<(Name, Name), Backlog>,
  problem: Problem,
  was: Finding?,
  cause: Cause?,
) -> List<Cause>? {
  if backlogs.is_empty() or (problem.is_listed() and was is not none) { return none }
  backlog = try backlogs.get(try clashing_shift(problem))

  var blamed = copy backlog.unlisted else []
  if not problem.is_listed() { blamed.extend(backlog.dropped) }
  is_worse = backlog.unlisted is none or backlog.growth > 0
  if is_worse and cause is some(latest) { blamed.push(latest) }

  var causes = List<Cause>()
  for it in blamed.sorted_by(it => it.publication) { causes = with_latest(causes, it) }
  causes
}
