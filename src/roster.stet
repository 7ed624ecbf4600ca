// A roster's tables, and the changes that planners make to it. Nothing here judges a change.
import server/store
import ./calendar { day, first_minute, last_minute, Minute, Period, Span }
import ./names { Name }
import ./rejection { Rejection }
import ./staffing { Member, Officer, Post }
import ./working_time { default_limits, Limits, Shift }

pub data Duty { span: Span, posts: List<Post> }

// `set` adds the duty, or replaces its times and posts and keeps its crew.
pub type Action = set(Duty) | cancel | assign(officer: Name) | unassign(officer: Name)
pub data Change { duty: Name, action: Action }

// How a planner is told which change is meant. No two of a draft's changes have the same label.
pub fn Change.label(self) -> Text {
  match @action {
    :set(_) => "DUTY {@duty}"
    :cancel => "CANCEL {@duty}"
    :assign(officer) => "ASSIGN {@duty} {officer}"
    :unassign(officer) => "UNASSIGN {@duty} {officer}"
  }
}

pub data DutyIndexes { start: store.Index<Int> }

pub DutyIndexes is store.Indexes<Name, Duty> {
  fn add_keys(edit self, _name: Name, duty: Duty) { @start.add(duty.span.start) }
}

// A booking repeats its duty's times, so that an officer's can be found by time.
pub data Booking { span: Span }
pub data BookingIndexes { officer: store.Index<(Name, Int)> }

pub BookingIndexes is store.Indexes<(Name, Name), Booking> {
  fn add_keys(edit self, key: (Name, Name), booking: Booking) {
    @officer.add((key.1, booking.span.start))
  }
}

pub type Roster {
  pub readonly limits: store.Table<Minute, Limits> = store.Table(),  // by when they take effect
  pub readonly officers: store.Table<Name, Officer> = store.Table(),
  pub readonly duties: store.Table<Name, Duty, store.InMemory, DutyIndexes> = store.Table(),

  // These are keyed by duty and then officer.
  pub readonly bookings: store.Table<(Name, Name), Booking, store.InMemory, BookingIndexes> =
    store.Table(),

  // When each absence starts, by its officer and its end. No two of an officer's overlap or touch.
  pub readonly absences: store.Table<(Name, Minute), Minute> = store.Table(),
}

pub Roster is store.Tables

pub fn Roster.new() -> Roster { Roster {} }

// ## What the tables mean, for claims

// The limits that were set most recently, at this minute or before it.
pub spec fn in_force(limits: store.Table<Minute, Limits>, minute: Int) -> Limits {
  decreases minute

  if minute < first_minute { return default_limits }
  if minute <= last_minute and limits.row(minute) is some(set) { return set }
  in_force(limits, minute - 1)
}

pub spec fn Roster.has_booking(self, duty: Name, officer: Name) -> Bool {
  @bookings.row((duty, officer)) is not none
}

pub spec fn Roster.knows_crew(self, duty: Name) -> Bool {
  every officer: Name {
    if @has_booking(duty, officer) { @officers.row(officer) is not none }
  }
}

pub spec fn Roster.has_member(self, duty: Name, member: Member) -> Bool {
  @has_booking(duty, member.name) and @officers.row(member.name) == member.officer
}

// Whether this is one of the officer's shifts.
pub spec fn Roster.has_shift(self, officer: Name, shift: Shift) -> Bool {
  @bookings.row((shift.duty, officer)) is some(booking)
    and shift.span == booking.span
    and shift.limits == in_force(@limits, shift.span.start)
}

pub spec fn Roster.is_on_duty(self, officer: Name, minute: Int) -> Bool {
  any duty: Name {
    @bookings.row((duty, officer)) is some(it) and it.span.start <= minute < it.span.end
  }
}

pub spec fn Roster.is_absent(self, officer: Name, minute: Int) -> Bool {
  any end: Minute {
    @absences.row((officer, end)) is some(start) and start <= minute < end
  }
}

// None of the officer's absences overlaps the span.
pub spec fn Roster.is_present_for(self, officer: Name, span: Span) -> Bool {
  every end: Minute {
    if @absences.row((officer, end)) is some(start) { end <= span.start or span.end <= start }
  }
}

// Each booking is for a duty that's there, and has its times.
pub spec fn Roster.bookings_match(self) -> Bool {
  every duty: Name, officer: Name {
    if @bookings.row((duty, officer)) is some(booking) { @duties.row(duty)?.span == booking.span }
  }
}

// This is the other roster, but for any bookings that it adds.
pub spec fn Roster.includes(self, other: Roster) -> Bool {
  identical(self, Roster { ..other, bookings: @bookings }) and every key: (Name, Name) {
    other.bookings.row(key) is none or @bookings.row(key) == other.bookings.row(key)
  }
}

// Nothing has changed but duties and their crews.
pub spec fn Roster.differs_only_in_duties(self, before: Roster) -> Bool {
  identical(self, Roster { ..before, duties: @duties, bookings: @bookings })
}

// Whether the roster is as the change would have it.
pub spec fn Roster.reflects(self, change: Change) -> Bool {
  match change.action {
    :set(duty) => @duties.row(change.duty) == duty
    :cancel => @duties.row(change.duty) is none
    :assign(officer) => @has_booking(change.duty, officer)
    :unassign(officer) => not @has_booking(change.duty, officer)
  }
}

// The officer that a change is about, or "" if it's the duty's own.
pub spec fn subject(change: Change) -> Str {
  match change.action {
    :set(_) | :cancel => ""
    :assign(officer) | :unassign(officer) => officer
  }
}

// No two changes are about the same thing, and a duty's own comes before those to its crew.
pub spec fn are_in_order(changes: [Change]) -> Bool {
  every j in 0..changes.size {
    every i in 0..j {
      if changes[i].duty == changes[j].duty {
        subject(changes[j]) != "" and subject(changes[j]) != subject(changes[i])
      }
    }
  }
}

pub spec fn asks(changes: [Change], duty: Name, action: Action) -> Bool {
  any it in changes { it.duty == duty and it.action == action }
}

// Every difference between the two rosters is one that a change asked for.
pub spec fn Roster.differs_only_by(self, before: Roster, changes: [Change]) -> Bool {
  identical(@limits, before.limits)
    and identical(@officers, before.officers)
    and identical(@absences, before.absences)
    and (every duty: Name { @explains_duty(before, changes, duty) })
    and every duty: Name, officer: Name { @explains_booking(before, changes, duty, officer) }
}

spec fn Roster.explains_duty(self, before: Roster, changes: [Change], name: Name) -> Bool {
  @duties.row(name) == before.duties.row(name) or match @duties.row(name) {
    some(duty) => asks(changes, name, :set(duty))
    none => asks(changes, name, :cancel)
  }
}

spec fn Roster.explains_booking(
  self,
  before: Roster,
  changes: [Change],
  duty: Name,
  officer: Name,
) -> Bool {
  if @has_booking(duty, officer) {
    before.has_booking(duty, officer) or asks(changes, duty, :assign(officer))
  } else {
    not before.has_booking(duty, officer)
      or asks(changes, duty, :unassign(officer))
      or asks(changes, duty, :cancel)
  }
}

proof fn stays_in_force(limits: store.Table<Minute, Limits>, from: Int, minute: Int) {
  require from <= minute
  require every later: Minute {
    if from < later <= minute { limits.row(later) is none }
  }

  claim in_force(limits, minute) == in_force(limits, from)
  decreases minute - from

  if from < minute { stays_in_force(limits, from, minute - 1) }
}

// ## Reading

pub fn Roster.limits_at(self, minute: Minute) -> Limits {
  claim result == in_force(@limits, minute)

  var earlier = @limits.all().through(minute).reversed()
  row = earlier.next() else {
    proof stays_in_force(@limits, first_minute - 1, minute)
    return default_limits
  }

  proof stays_in_force(@limits, row.key(), minute)
  row.value()
}

pub fn Roster.check_officer(self, officer: Name) {
  if not @officers.has(officer) { fail Rejection(:missing, "there's no officer {officer}") }
}

pub fn Roster.duty(self, name: Name) -> Duty? { @duties.get(name) }

pub fn Roster.span(self, duty: Name) -> Span? { @duties.read(duty, found => found.span) }

pub fn Roster.is_booked(self, duty: Name, officer: Name) -> Bool { @bookings.has((duty, officer)) }

pub fn Roster.crew_size(self, duty: Name) -> Int { @bookings.count_under(duty) }

pub fn Roster.crew_names(self, duty: Name) -> List<Name> {
  claim every officer in result { @has_booking(duty, officer) }
  claim every officer: Name {
    if @has_booking(duty, officer) { result.has(officer) }
  }

  claim result.all_distinct(officer => officer)

  @bookings.all().under(duty).keys().map(key => key.1)
}

pub fn Roster.crew(self, duty: Name) -> List<Member> {
  claim every member in result { @has_member(duty, member) }
  claim every member: Member {
    if @has_member(duty, member) { result.has(member) }
  }

  claim result.all_distinct(member => member.name)
  claim @knows_crew(duty)

  @crew_names(duty).map(name => @member(name))
}

pub fn Roster.member(self, name: Name) -> Member {
  Member { name, officer: @officers.get(name) else panic("an officer is never removed") }
}

// Returns the duties that have a minute from `from` up to `to`, earliest first.
pub fn Roster.duties_during(self, from: Minute, to: Minute) -> List<(Name, Duty)> {
  nearby = @duties.all_by(it => it.start).from(from - day).before(to).to_list()
  nearby.filter(((_, duty)) => duty.span.end > from)
}

pub fn Roster.duties_of(self, officer: Name) -> List<Name> {
  claim every duty: Name {
    if @has_booking(duty, officer) { result.has(duty) }
  }

  @bookings.all_by(it => it.officer).under(officer).keys().map(key => key.0)
}

// Returns the officer's shifts that start from `first` to `last`, earliest first.
pub fn Roster.shifts(self, officer: Name, first: Int, last: Int) -> List<Shift> {
  claim every shift in result {
    @has_shift(officer, shift) and first <= shift.span.start <= last
  }

  claim every shift: Shift {
    if @has_shift(officer, shift) and first <= shift.span.start <= last { result.has(shift) }
  }

  claim every j in 0..result.size {
    every i in 0..j { result[i].span.start <= result[j].span.start }
  }

  claim result.all_distinct(shift => shift.duty)

  rows = @bookings_of(officer, first, last)
  shifts = rows.map(((key, booking)) => {
    Shift { duty: key.0, span: booking.span, limits: @limits_at(booking.span.start) }
  })

  check_no_repeats(shifts)
  shifts
}

// The store doesn't claim that an index gives each row only once, which a proof of FREE needs.
fn check_no_repeats(shifts: [Shift]) {
  claim every j in 0..shifts.size {
    every i in 0..j { is_before(shifts[i], shifts[j]) }
  }

  for at, shift in shifts {
    if at > 0 and not is_before(shifts[at - 1], shift) { panic("an index gives its rows in order") }
  }
}

fn is_before(one: Shift, other: Shift) -> Bool {
  one.span.start < other.span.start
    or (one.span.start == other.span.start and one.duty < other.duty)
}

// Returns the officer's shifts that have a minute from `from` up to `to`, earliest first.
pub fn Roster.shifts_during(self, officer: Name, from: Minute, to: Minute) -> List<Shift> {
  claim every duty: Name {
    (any shift in result { shift.duty == duty })
      == (@bookings.row((duty, officer)) is some(it) and it.span.start < to and from < it.span.end)
  }

  nearby = @shifts(officer, from - day, to - 1)
  nearby.filter(shift => shift.span.end > from)
}

fn Roster.bookings_of(self, officer: Name, first: Int, last: Int) -> List<((Name, Name), Booking)> {
  claim every row in result { @bookings.row(row.0) == row.1 }
  claim every row in result { row.0.1 == officer and first <= row.1.span.start <= last }
  claim every duty: Name {
    if @bookings.row((duty, officer)) is some(booking) and first <= booking.span.start <= last {
      result.map(row => row.0).has((duty, officer))
    }
  }

  claim every j in 0..result.size {
    every i in 0..j { result[i].1.span.start <= result[j].1.span.start }
  }

  @bookings.all_by(it => it.officer).from((officer, first)).through((officer, last)).to_list()
}

// Returns the officer's absences that have a minute from `from` up to `to`, whole and earliest
// first.
pub fn Roster.absences_during(self, officer: Name, from: Int, to: Int) -> List<Period> {
  claim every it in result {
    @absences.row((officer, it.end)) == it.start and it.start < to and from < it.end
  }

  claim every end: Minute {
    if @absences.row((officer, end)) is some(start) and start < to and from < end {
      any it in result { it.start == start and it.end == end }
    }
  }

  after = Minute.of(max(from + 1, first_minute)) else return []
  rows = @absences_from(officer, after).filter(row => row.1 < to)
  rows.map(row => Period { start: row.1, end: row.0.1 })
}

fn Roster.absences_from(self, officer: Name, first_end: Minute) -> List<((Name, Minute), Minute)> {
  claim every row in result { @absences.row(row.0) == row.1 }
  claim every row in result { row.0.0 == officer and first_end <= row.0.1 }
  claim every end: Minute {
    if first_end <= end and @absences.row((officer, end)) is some(start) {
      result.has(((officer, end), start))
    }
  }

  @absences.all().from((officer, first_end)).through((officer, last_minute)).to_list()
}

pub fn Roster.minutes_absent(self, officer: Name, span: Span) -> Int {
  claim (result == 0) == @is_present_for(officer, span)

  absences = @absences_during(officer, span.start, span.end)
  absences.sum(it => min(it.end, span.end) - max(it.start, span.start))
}

// Returns whether making the change would leave the roster as it is.
pub fn Roster.already_has(self, change: Change) -> Bool {
  claim result == @reflects(change)

  match change.action {
    :set(duty) => @duty(change.duty) == duty
    :cancel => not @duties.has(change.duty)
    :assign(officer) => @is_booked(change.duty, officer)
    :unassign(officer) => not @is_booked(change.duty, officer)
  }
}

// Returns the roster as it would be with the changes, leaving out any that are stranded.
pub fn Roster.with_changes(self, changes: [Change]) -> Roster {
  var view = copy self
  _ = view.apply(changes)
  view
}

// Returns the roster as it would be with these officers on a duty that has these times.
pub fn Roster.with_crew(self, duty: Name, span: Span, officers: [Name]) -> Roster {
  claim identical(result, Roster { ..self, bookings: result.bookings })
  claim every key: (Name, Name) {
    is_added = key.0 == duty and officers.has(key.1)
    result.bookings.row(key) == if is_added { some(Booking { span }) } else { @bookings.row(key) }
  }

  var view = copy self
  for officer in officers { view.bookings.put((duty, officer), Booking { span }) }
  view
}

// ## Changing

pub fn Roster.set_limits(edit self, from: Minute, limits: Limits) { @limits.put(from, limits) }

pub fn Roster.set_officer(edit self, name: Name, officer: Officer) { @officers.put(name, officer) }

// No duty has that name yet.
pub fn Roster.add_duty(edit self, name: Name, duty: Duty) { @duties.put(name, duty) }

pub fn Roster.book(edit self, duty: Name, officer: Name, span: Span) {
  @bookings.put((duty, officer), Booking { span })
}

pub fn Roster.unbook(edit self, duty: Name, officer: Name) { @bookings.remove((duty, officer)) }

// Joins the absence to any that it overlaps or touches. It takes the officer off no duty.
pub fn Roster.add_absence(edit self, officer: Name, period: Period) {
  claim identical(self, Roster { ..old self, absences: @absences })
  claim every minute in period.start..period.end { @is_absent(officer, minute) }
  claim every other: Name, span: Span {
    is_outside = other != officer or span.end <= period.start or period.end <= span.start
    if is_outside and (old self).is_present_for(other, span) { @is_present_for(other, span) }
  }

  var whole = period
  for it in @absences_during(officer, period.start - 1, period.end + 1) {
    invariant whole.start <= period.start and period.end <= whole.end
    invariant every span: Span {
      is_outside = span.end <= period.start or period.end <= span.start
      if is_outside and (old self).is_present_for(officer, span) {
        span.end <= whole.start or whole.end <= span.start
      }
    }

    @absences.remove((officer, it.end))
    whole = Period { start: min(whole.start, it.start), end: max(whole.end, it.end) }
  }

  @absences.put((officer, whole.end), whole.start)
}

// Keeps what's on either side of the period.
pub fn Roster.remove_absence(edit self, officer: Name, period: Period) {
  claim identical(self, Roster { ..old self, absences: @absences })
  claim every other: Name, span: Span {
    if (old self).is_present_for(other, span) { @is_present_for(other, span) }
  }

  for it in @absences_during(officer, period.start, period.end) {
    @absences.remove((officer, it.end))
    if it.start < period.start { @absences.put((officer, period.start), it.start) }
    if period.end < it.end { @absences.put((officer, it.end), period.end) }
  }
}

// Makes the changes in order. Returns those that it couldn't make, which are the assignments to
// duties that don't exist.
pub fn Roster.apply(edit self, changes: [Change]) -> List<Change> {
  claim if (old self).bookings_match() { @bookings_match() }
  claim @differs_only_by(old self, changes)
  claim if are_in_order(changes) and result.is_empty() {
    every it in changes { @reflects(it) }
  }

  var stranded = List<Change>()
  for at, change in changes {
    invariant if are_in_order(changes) and stranded.is_empty() {
      every i in 0..at { @reflects(changes[i]) }
    }

    name = change.duty
    match change.action {
      :set(duty) => @set_duty(name, duty)
      :cancel => @cancel_duty(name)
      :assign(officer) => match @span(name) {
        some(span) => @bookings.put((name, officer), Booking { span })
        none => stranded.push(change)
      }
      :unassign(officer) => @bookings.remove((name, officer))
    }
  }

  stranded
}

fn Roster.set_duty(edit self, name: Name, duty: Duty) {
  claim identical(@limits, old @limits) and identical(@officers, old @officers)
  claim identical(@absences, old @absences)
  claim @duties.row(name) == duty and @duties.differs_only_at(old @duties, name)
  claim every key: (Name, Name) {
    @bookings.row(key)
      == if key.0 == name and (old @bookings).row(key) is not none {
        some(Booking { span: duty.span })
      } else {
        (old @bookings).row(key)
      }
  }

  @duties.put(name, duty)
  crew = @crew_names(name)
  for at, officer in crew {
    invariant every key: (Name, Name) {
      is_done = key.0 == name and crew[..at].has(key.1)
      @bookings.row(key)
        == if is_done { some(Booking { span: duty.span }) } else { (old @bookings).row(key) }
    }

    @bookings.put((name, officer), Booking { span: duty.span })
  }
}

fn Roster.cancel_duty(edit self, name: Name) {
  claim identical(@limits, old @limits) and identical(@officers, old @officers)
  claim identical(@absences, old @absences)
  claim @duties.row(name) is none and @duties.differs_only_at(old @duties, name)
  claim every key: (Name, Name) {
    @bookings.row(key) == if key.0 == name { none } else { (old @bookings).row(key) }
  }

  @duties.remove(name)
  crew = @crew_names(name)
  for at, officer in crew {
    invariant every key: (Name, Name) {
      is_done = key.0 == name and crew[..at].has(key.1)
      @bookings.row(key) == if is_done { none } else { (old @bookings).row(key) }
    }

    @bookings.remove((name, officer))
  }
}
