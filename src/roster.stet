// A roster's tables, and the changes that planners make to it. Nothing here judges a change.
import server/store
import ./calendar { day, Minute, Span }
import ./names { Name }
import ./rejection { Rejection }
import ./staffing { Member, Officer, Post }
import ./working_time { default_limits, Limits, Shift }

pub data Duty { span: Span, posts: List<Post> }

// `set` adds the duty, or replaces its times and posts and keeps its crew.
pub type Action = set(Duty) | cancel | assign(officer: Name) | unassign(officer: Name)
pub data Change { duty: Name, action: Action }

// How a planner is told which change is meant. No two of a draft's changes have the same label.
pub fn Change.label(self) -> Text {
  match @action {
    :set(_) => "DUTY {@duty}"
    :cancel => "CANCEL {@duty}"
    :assign(officer) => "ASSIGN {@duty} {officer}"
    :unassign(officer) => "UNASSIGN {@duty} {officer}"
  }
}

pub data DutyIndexes { start: store.Index<Int> }

pub DutyIndexes is store.Indexes<Name, Duty> {
  fn add_keys(edit self, _name: Name, duty: Duty) { @start.add(duty.span.start) }
}

// A booking repeats its duty's times, so that an officer's can be found by time.
pub data Booking { span: Span }
pub data BookingIndexes { officer: store.Index<(Name, Int)> }

pub BookingIndexes is store.Indexes<(Name, Name), Booking> {
  fn add_keys(edit self, key: (Name, Name), booking: Booking) {
    @officer.add((key.1, booking.span.start))
  }
}

pub type Roster {
  pub readonly limits: store.Table<Minute, Limits> = store.Table(),  // by when they take effect
  pub readonly officers: store.Table<Name, Officer> = store.Table(),
  pub readonly duties: store.Table<Name, Duty, store.InMemory, DutyIndexes> = store.Table(),

  // These are keyed by duty and then officer.
  pub readonly bookings: store.Table<(Name, Name), Booking, store.InMemory, BookingIndexes> =
    store.Table(),
}

pub Roster is store.Tables

pub fn Roster.new() -> Roster { Roster {} }

// ## Reading

pub fn Roster.limits_at(self, minute: Minute) -> Limits {
  var earlier = @limits.all().through(minute).reversed()
  earlier.next()?.value() else default_limits
}

pub fn Roster.check_officer(self, officer: Name) {
  if not @officers.has(officer) { fail Rejection(:missing, "there's no officer {officer}") }
}

pub fn Roster.duty(self, name: Name) -> Duty? { @duties.get(name) }

pub fn Roster.span(self, duty: Name) -> Span? { @duties.read(duty, found => found.span) }

pub fn Roster.is_booked(self, duty: Name, officer: Name) -> Bool { @bookings.has((duty, officer)) }

pub fn Roster.crew_size(self, duty: Name) -> Int { @bookings.count_under(duty) }

pub fn Roster.crew_names(self, duty: Name) -> List<Name> {
  @bookings.all().under(duty).map(row => row.key().1)
}

pub fn Roster.crew(self, duty: Name) -> List<Member> {
  @crew_names(duty).map(name => Member {
    name,
    officer: @officers.get(name) else panic("an officer is never removed"),
  })
}

// Returns the duties that have a minute from `from` up to `to`, earliest first.
pub fn Roster.duties_during(self, from: Minute, to: Minute) -> List<(Name, Duty)> {
  nearby = @duties.all_by(it => it.start).from(from - day).before(to).to_list()
  nearby.filter(((_, duty)) => duty.span.end > from)
}

pub fn Roster.duties_of(self, officer: Name) -> List<Name> {
  @bookings.all_by(it => it.officer).under(officer).map(row => row.key().0)
}

// Returns the officer's shifts that start from `first` to `last`, earliest first.
pub fn Roster.shifts(self, officer: Name, first: Int, last: Int) -> List<Shift> {
  @bookings.all_by(it => it.officer).from((officer, first)).through((officer, last)).map(row => {
    span = row.value().span
    Shift { duty: row.key().0, span, limits: @limits_at(span.start) }
  })
}

// Returns whether making the change would leave the roster as it is.
pub fn Roster.already_has(self, change: Change) -> Bool {
  match change.action {
    :set(duty) => @duty(change.duty) == duty
    :cancel => not @duties.has(change.duty)
    :assign(officer) => @is_booked(change.duty, officer)
    :unassign(officer) => not @is_booked(change.duty, officer)
  }
}

// ## Changing

pub fn Roster.set_limits(edit self, from: Minute, limits: Limits) { @limits.put(from, limits) }

pub fn Roster.set_officer(edit self, name: Name, officer: Officer) { @officers.put(name, officer) }

// Makes the changes in order. Returns those that it couldn't make, which are the assignments to
// duties that don't exist.
pub fn Roster.apply(edit self, changes: [Change]) -> List<Change> {
  var stranded = List<Change>()
  for change in changes {
    name = change.duty
    match change.action {
      :set(duty) => {
        @duties.put(name, duty)
        for officer in @crew_names(name) {
          @bookings.put((name, officer), Booking { span: duty.span })
        }
      }
      :cancel => {
        @duties.remove(name)
        for officer in @crew_names(name) { @bookings.remove((name, officer)) }
      }
      :assign(officer) => match @span(name) {
        some(span) => @bookings.put((name, officer), Booking { span })
        none => stranded.push(change)
      }
      :unassign(officer) => @bookings.remove((name, officer))
    }
  }

  stranded
}
