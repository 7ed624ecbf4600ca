// What the latest check of each draft found, and whose publications are to blame. A draft is
// rechecked as part of every publication, so whatever is new or worse is that publication's doing.
import server/store
import ./blame {
  Cause, Finding, findings_of, has_new_vacancy, is_blamed_fairly, is_named, is_unlisted, is_week_of,
  lasting_of,
}
import ./names { Name }
import ./problems { Problem }
import ./roster { Roster }
import ./warnings { Warning }

pub type Findings {
  rows: store.Table<(Name, Text), Finding> = store.Table(),  // by planner and the problem's id
}

pub Findings is store.Tables

pub fn Findings.new() -> Findings { Findings {} }

// Everyone's findings but this planner's are as they were.
pub spec fn Findings.differs_only_for(self, before: Findings, planner: Name) -> Bool {
  every key: (Name, Text) { key.0 == planner or @rows.row(key) == before.rows.row(key) }
}

pub spec fn Findings.is_same_for(self, before: Findings, planner: Name) -> Bool {
  every id: Text { @rows.row((planner, id)) == before.rows.row((planner, id)) }
}

// The planner has a finding for each of these problems, and for no other.
pub spec fn Findings.are_of(self, planner: Name, found: [Problem]) -> Bool {
  (every problem in found { @rows.row((planner, problem.id())) is not none }) and every id: Text {
    if @rows.row((planner, id)) is some(it) { found.has(it.problem) and it.problem.id() == id }
  }
}

// Each shift names everyone who is blamed for one of its weeks, and besides them only those whose
// blame is lasting.
spec fn Findings.names_weeks(self, planner: Name) -> Bool {
  every id: Text {
    if @rows.row((planner, id)) is some(it) and it.problem.fault is :shift(_, :over_hours(_, _)) {
      (every cause: Cause {
        if @blames_week(planner, it.problem, cause) { is_named(it.causes, cause) }
      })
        and every cause in it.causes {
          lasting_of(it).has(cause) or @blames_week(planner, it.problem, cause)
        }
    }
  }
}

spec fn Findings.blames_week(self, planner: Name, shift: Problem, cause: Cause) -> Bool {
  any id: Text {
    @rows.row((planner, id)) is some(long)
      and is_week_of(long.problem, shift)
      and long.causes.has(cause)
  }
}

// A problem that's as it was, in each of its weeks too, names nobody who wasn't already blamed for
// it.
pub spec fn Findings.spares_bystanders(self, before: Findings, planner: Name) -> Bool {
  every id: Text {
    if @rows.row((planner, id)) is some(it)
        and before.rows.row((planner, id)) is some(was)
        and @is_as_it_was(before, planner, it.problem, was.problem) {
      every cause in it.causes {
        was.causes.has(cause)
          or lasting_of(was).has(cause)
          or before.blames_week(planner, it.problem, cause)
      }
    }
  }
}

spec fn Findings.is_as_it_was(
  self,
  before: Findings,
  planner: Name,
  now: Problem,
  was: Problem,
) -> Bool {
  now.fault == was.fault and now.fault is not :shift(_, :unlisted(_)) and every id: Text {
    if @rows.row((planner, id)) is some(long) and is_week_of(long.problem, now) {
      before.rows.row((planner, id)) is some(then) and then.problem.fault == long.problem.fault
    }
  }
}

// Returns what the planner is shown, by each problem's id.
pub fn Findings.warnings_for(self, planner: Name) -> Map<Text, Warning> {
  var shown = Map<Text, Warning>()
  for ((_, id), finding) in @rows_of(planner) {
    if warnings.of(finding) is some(warning) { shown[id] = warning }
  }

  shown
}

fn Findings.all_of(self, planner: Name) -> Map<Text, Finding> {
  claim every id: Text { result.get(id) == @rows.row((planner, id)) }

  Map.of(@rows_of(planner), row => (row.0.1, row.1))
}

fn Findings.rows_of(self, planner: Name) -> List<((Name, Text), Finding)> {
  claim every row in result { row.0.0 == planner and @rows.row(row.0) == row.1 }
  claim every id: Text {
    if @rows.row((planner, id)) is some(finding) { result.has(((planner, id), finding)) }
  }

  claim every j in 0..result.size {
    every i in 0..j { result[i].0 < result[j].0 }
  }

  @rows.all().under(planner).to_list()
}

pub proof fn reads_only_own(one: Findings, other: Findings, owner: Name, planner: Name) {
  require other.differs_only_for(one, owner), planner != owner
  claim identical(one.all_of(planner), other.all_of(planner))
  claim identical(one.warnings_for(planner), other.warnings_for(planner))

  same_members_sorted(one.rows_of(planner), other.rows_of(planner), (a, b) => a.0 < b.0)
}

// Returns the planner's first problem whose id begins with this kind, without reading the rest.
pub fn Findings.first_of_kind(self, planner: Name, kind: Str) -> Problem? {
  prefix = "{kind}/"
  var rows = @rows.all().from((planner, prefix))
  first = try rows.next()
  (owner, id) = first.key()
  if owner == planner and id.starts_with(prefix) { first.value().problem } else { none }
}

// No clashes are unlisted in this check or the last.
spec fn is_plain(before: Findings, planner: Name, found: [Problem]) -> Bool {
  (every problem in found { not is_unlisted(problem) }) and every id: Text {
    if before.rows.row((planner, id)) is some(it) { not is_unlisted(it.problem) }
  }
}

// Saves a new check of a planner's draft, which found these problems in `view`. `cause` is the
// publication that led to it, or none if the planner edited the draft.
pub fn Findings.update(edit self, planner: Name, found: [Problem], view: Roster, cause: Cause?) {
  claim @differs_only_for(old self, planner) and @are_of(planner, found)

  // Each has the right causes, by the rule for its kind.
  claim every id: Text {
    if @rows.row((planner, id)) is some(it) {
      was = (old @rows).row((planner, id))
      is_worsened = has_new_vacancy(it.problem, was, cause, view)
      is_blamed_fairly(it, was, cause, is_worsened, is_plain(old self, planner, found))
    }
  }

  claim @names_weeks(planner)

  // This holds whichever vacancies count as new.
  claim @spares_bystanders(old self, planner)

  earlier = @all_of(planner)
  findings = findings_of(found, view, earlier, cause)
  @replace(planner, earlier, findings)
}

fn Findings.replace(
  edit self,
  planner: Name,
  earlier: Map<Text, Finding>,
  findings: Map<Text, Finding>,
) {
  proved require every id: Text { earlier.get(id) == @rows.row((planner, id)) }
  claim @differs_only_for(old self, planner)
  claim every id: Text { @rows.row((planner, id)) == findings.get(id) }

  for id, finding in findings {
    invariant every it: Text {
      @rows.row((planner, it))
        == if findings.has(it) and not _rest.has(it) { findings.get(it) } else { earlier.get(it) }
    }

    if earlier.get(id) != finding { @rows.put((planner, id), finding) }
  }

  for id, _ in earlier {
    invariant every it: Text {
      @rows.row((planner, it))
        == if not findings.has(it) and _rest.has(it) { earlier.get(it) } else { findings.get(it) }
    }

    if not findings.has(id) { @rows.remove((planner, id)) }
  }
}
