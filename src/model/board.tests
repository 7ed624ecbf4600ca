// The slow model's roster, and the force's rules for it. It's written from the rules alone, and
// tries every way to fill a duty's posts.
import zone
import ../calendar { hour, Period, Span }
import ../names { Name }
import ../roster { Duty }
import ../staffing { Need, Officer, Post }
import ../working_time { Limits }

pub const officers: List<Name> = ["pc1", "pc2", "pc3"]

pub data Board {
  limits: Map<Int, Limits> = Map(),
  officers: Map<Name, Officer> = Map(),
  duties: Map<Name, Duty> = Map(),
  crews: Set<(Name, Name)> = Set(),
  reports: List<Report> = [],       // oldest first
  owed: Set<(Name, Name)> = Set(),  // the shifts that absences took, and that may yet be given back
}

// What a supervisor has said of an officer. The last word on each minute stands.
pub data Report { officer: Name, period: Period, is_absent: Bool }

// An officer, and the duty that ends seven days of theirs.
pub type WeekKey = (Name, Name)

// Adds a duty for a part worked, and returns the lines that say so.
pub fn Board.credit(edit self, officer: Name, span: Span, number: Int) -> List<Text> {
  name: Name = "worked.{number}"
  if @duties.has(name) { return @credit(officer, span, number + 1) }
  @duties[name] = Duty { span, posts: [] }
  @crews.add((name, officer))
  times = [span.start, span.end].map(it => zone.format("%FT%H:%M", Moment.from_seconds(it * 60)))
  ["DUTY {name} {times.join(" ")}", "ASSIGN {name} {officer}"]
}

pub fn Board.names(self) -> List<Name> { @duties.keys().sorted() }

pub fn Board.by_start(self) -> List<Name> { @names().sorted_by(duty => @duties[duty].span.start) }

// ## The force's rules

pub fn Board.is_legal(self) -> Bool {
  @crews.all(((duty, _)) => @duties.has(duty))
    and officers.all(officer => @works_legally(officer))
    and @crews.all(((duty, officer)) => @missed(duty, officer) == 0)
}

pub fn Board.is_no_shorter_than(self, live: Board) -> Bool {
  @duties.all((name, _) => not @is_too_short(name, live))
}

pub fn Board.is_too_short(self, duty: Name, live: Board) -> Bool {
  for officer in live.crew(duty) {
    is_named = @duties[duty].posts.any(post => post.need == :officer(officer))
    if is_named and not @crews.has((duty, officer)) { return true }
  }

  @vacancies(duty) > if live.duties.get(duty) == @duties[duty] { live.vacancies(duty) } else { 0 }
}

pub fn Board.missed(self, duty: Name, officer: Name) -> Int {
  @minutes_absent(officer, @duties[duty].span.start, @duties[duty].span.end)
}

pub fn Board.minutes_absent(self, officer: Name, from: Int, to: Int) -> Int {
  for at, it in reverse @reports {
    if it.officer != officer or it.period.end <= from or to <= it.period.start { continue }
    (start, end) = (max(it.period.start, from), min(it.period.end, to))
    earlier = Board { reports: @reports[..at] }
    return (if it.is_absent { end - start } else { 0 })
      + (if from < start { earlier.minutes_absent(officer, from, start) } else { 0 })
      + (if end < to { earlier.minutes_absent(officer, end, to) } else { 0 })
  }

  0
}

fn Board.limits_at(self, minute: Int) -> Limits {
  in_force = @limits.keys().filter(from => from <= minute).max()
  @limits.get(in_force else 0) else Limits { min_rest: 660, max_shift: 720, max_week: 3600 }
}

fn Board.spans_of(self, officer: Name) -> List<Span> {
  @duties.filter_map((name, duty) => if @crews.has((name, officer)) { duty.span } else { none })
}

fn Board.works_legally(self, officer: Name) -> Bool {
  spans = @spans_of(officer)
  spans.all(span => {
    limits = @limits_at(span.start)
    length = span.end - span.start
    length <= limits.max_shift
      and minutes_within(spans, span.start - limits.min_rest, span.end) == length
      and minutes_within(spans, span.end - 168 * hour, span.end) <= limits.max_week
  })
}

pub fn minutes_within(spans: [Span], from: Int, to: Int) -> Int {
  spans.sum(span => max(min(span.end, to) - max(span.start, from), 0))
}

pub fn Board.crew(self, duty: Name) -> List<Name> { officers.filter(it => @crews.has((duty, it))) }

pub fn Board.vacancies(self, duty: Name) -> Int {
  @duties[duty].posts.sum(post => post.count) - @most_seated(duty, @crew(duty))
}

pub fn Board.most_seated(self, name: Name, crew: [Name]) -> Int {
  duty = @duties[name]
  @seat(seats_of(duty.posts), crew, duty.span.end)
}

// Takes the places for named officers, then skills and then anyone, and fills each unless that
// would empty one before it.
pub fn Board.lacking(self, name: Name) -> List<Post> {
  duty = @duties[name]
  var filled = List<Need>()
  for need in seats_of(duty.posts).sorted_by(it => (it is :anyone, it is :skill(_))) {
    if @seat(filled + [need], @crew(name), duty.span.end) > filled.size { filled.push(need) }
  }

  duty.posts.filter_map(post => {
    left = post.count - filled.count(need => need == post.need)
    if left > 0 { Post { need: post.need, count: left } } else { none }
  })
}

fn seats_of(posts: [Post]) -> List<Need> {
  posts.flat_map(post => List.filled(post.count, post.need))
}

// Whether a planner could fill the duty by finding just these officers, who have no other skills.
pub fn Board.is_put_right_by(self, name: Name, lacking: [Post]) -> Bool {
  crew = @crew(name)
  recruits = seats_of(lacking).filter(need => not crew.any(it => need == :officer(it)))
  @seats_everyone(seats_of(@duties[name].posts), recruits, crew, @duties[name].span.end)
}

fn Board.seats_everyone(self, seats: [Need], recruits: [Need], crew: [Name], end: Int) -> Bool {
  recruit = recruits.first() else return @seat(seats, crew, end) == seats.size
  for at, need in seats {
    if need is not :anyone and need != recruit { continue }
    if @seats_everyone(seats[..at] + seats[at + 1..], recruits[1..], crew, end) { return true }
  }

  @seats_everyone(seats, recruits[1..], crew, end)
}

fn Board.seat(self, seats: [Need], free: [Name], end: Int) -> Int {
  need = seats.first() else return 0
  var best = @seat(seats[1..], free, end)
  for officer in free {
    fits = match need {
      :anyone => true
      :officer(name) => name == officer
      :skill(name) =>
        @officers[officer].skills.any(it => it.name == name and (it.until else end) >= end)
    }

    if fits {
      best = max(best, 1 + @seat(seats[1..], free.filter(it => it != officer), end))
    }
  }

  best
}

// ## One shift

// Returns how far the shift is over each limit, by the id that the problem would have.
pub fn Board.excesses(self, duty: Name, officer: Name) -> Map<Text, Int> {
  span = @duties[duty].span
  var found = Map<Text, Int>()
  found["length/{duty}/{officer}"] = span.end - span.start - @limits_at(span.start).max_shift
  found["absent/{duty}/{officer}"] = @missed(duty, officer)

  for name, other in @duties {
    if name == duty or not @crews.has((name, officer)) { continue }
    later_start = max(span.start, other.span.start)
    found["clash/{duty}/{officer}/{name}"] =
      min(span.end, other.span.end) + @limits_at(later_start).min_rest - later_start
  }

  weeks = @weeks_of(duty, officer).map(key => @week_excess(key))
  found["hours/{duty}/{officer}"] = weeks.max() else panic("a shift is in its own week")
  found
}

pub fn Board.weeks_of(self, duty: Name, officer: Name) -> List<WeekKey> {
  @duties.filter_map((name, last) => {
    is_in = minutes_within([@duties[duty].span], last.span.end - 168 * hour, last.span.end) > 0
    if is_in and @crews.has((name, officer)) { (officer, name) } else { none }
  })
}

pub fn Board.week_excess(self, key: WeekKey) -> Int {
  last = @duties[key.1].span
  minutes_within(@spans_of(key.0), last.end - 168 * hour, last.end)
    - @limits_at(last.start).max_week
}

// Tries each officer on the duty, and writes what FREE has to list.
pub fn Board.cover_for(self, duty: Name) -> List<Text> {
  end = @duties[duty].span.end
  var rows = List<(Bool, Int, Text)>()
  for officer in officers {
    var trial = copy self
    if not trial.crews.add((duty, officer)) { continue }
    if trial.excesses(duty, officer).any((_, excess) => excess > 0) { continue }

    is_spare = trial.vacancies(duty) == @vacancies(duty)
    minutes = minutes_within(@spans_of(officer), end - 168 * hour, end)
    skills = @officers[officer].skills.filter(it => (it.until else end) >= end)
    words = [if is_spare { "spare" } else { "fills" }, calendar.format_length(minutes)]
    rows.push(
      (
        is_spare,
        minutes,
        "FREE {officer} {words.join(" ")}{skills.map(it => " {it.name}").join("")}",
      )
    )
  }

  rows.sorted().map(row => row.2)
}
