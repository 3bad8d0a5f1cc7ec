// Generated voyages, and a model that counts them a minute at a time. It shares no code with the
// program, and has its own clocks and calendar. Its minutes are counted from 2026 in UTC.
import json
import random
import time

pub table Harbour | title: Str | country: Str | time_zone: Str  | winter_offset: Int {
  volos           | "Volos"    | "GR"         | "Europe/Athens" | 2
  ravenna         | "Ravenna"  | "IT"         | "Europe/Rome"   | 1
  limassol        | "Limassol" | "CY"         | "Asia/Nicosia"  | 2
  hamburg         | "Hamburg"  | "DE"         | "Europe/Berlin" | 1
}

// A voyage begins just before something that's easy to get wrong.
pub table Season  | month: Int | day: Int {
  clocks_back     | 10         | 24
  clocks_forward  | 3          | 28
  clean_monday    | 2          | 20
  western_easter  | 4          | 2
  orthodox_easter | 4          | 9
  new_year        | 12         | 31
}

// The holidays that a voyage can reach from those seasons. It's over within seven weeks.
table holiday(harbour: Harbour, month: Int, day: Int) -> Str? {
  _                               | 1  | 1  => "New Year's Day"
  :volos or :limassol or :ravenna | 1  | 6  => "Epiphany"
  :volos or :limassol             | 2  | 23 => "Clean Monday"
  :volos or :limassol             | 3  | 25 => "Independence Day"
  :limassol                       | 4  | 1  => "National Day"
  :hamburg                        | 4  | 3  => "Good Friday"
  :ravenna                        | 4  | 5  => "Easter"
  :ravenna or :hamburg            | 4  | 6  => "Easter Monday"
  :volos or :limassol             | 4  | 10 => "Good Friday"
  :volos or :limassol             | 4  | 12 => "Easter"
  :volos or :limassol             | 4  | 13 => "Easter Monday"
  :ravenna                        | 4  | 25 => "Liberation Day"
  _                               | 5  | 1  => "Labour Day"
  :hamburg                        | 5  | 14 => "Ascension Day"
  :hamburg                        | 5  | 25 => "Whit Monday"
  :volos or :limassol             | 10 | 28 => "Ochi Day"
  :ravenna                        | 11 | 1  => "All Saints' Day"
  :ravenna                        | 12 | 8  => "Immaculate Conception"
  _                               | _  | _  => none
}

const first_day = time.Date { year: 2026, month: 1, day: 1 }

fn utc_midnight(month: Int, day: Int) -> Int {
  1440 * time.days_between(first_day, time.Date.of(2026, month, day) else panic("not a date"))
}

const summer_begins = utc_midnight(3, 29) + 60
const summer_ends = utc_midnight(10, 25) + 60

fn Harbour.offset(self, minute: Int) -> Int {
  @winter_offset + if summer_begins <= minute < summer_ends { 1 } else { 0 }
}

pub fn Harbour.date(self, minute: Int) -> time.Date {
  first_day.plus_days((minute + 60 * @offset(minute)) / 1440) else panic("not a date")
}

// The furthest that the clock's face has got by this minute, in minutes from 2026.
fn Harbour.reading(self, minute: Int) -> Int {
  face = minute + 60 * @offset(minute)
  if minute < summer_ends { face } else { max(face, summer_ends - 1 + 60 * (@winter_offset + 1)) }
}

// Has the offset only in the hour that the clocks show twice.
fn Harbour.clock(self, minute: Int) -> Text {
  shown = "{((minute / 60 + @offset(minute)) % 24).zero_pad(2)}:{(minute % 60).zero_pad(2)}"
  if summer_ends - 60 <= minute < summer_ends + 60 {
    "{shown}+0{@offset(minute)}:00"
  } else {
    shown
  }
}

pub fn Harbour.show(self, minute: Int) -> Text {
  date = @date(minute)
  weekday = ["Mon", "Tue", "Wed", "Thu", "Fri", "Sat", "Sun"][date.weekday() - 1]
  "{weekday} {date.day.zero_pad(2)} {time.month_names[date.month - 1].first_bytes(3)} {@clock(minute)}"
}

pub type Hours = Int where 0 <= it <= 130
pub type Minutes = Int where 0 <= it < 60
pub data Length { hours: Hours, minutes: Minutes }
pub type Short = Length where it.hours <= 36
pub type Days = Int where 0 <= it <= 7

fn Length.total(self) -> Int { @hours * 60 + @minutes }
fn Length.whole(self) -> Length { Length { hours: @hours, minutes: 0 } }
pub fn Length.show(self) -> Text { "{@hours}:{@minutes.zero_pad(2)}" }

pub type Cause = rain | breakdown | strike | holiday | sunday | notice
pub type Logged = Cause where it is :rain | :breakdown | :strike | :holiday

// A stoppage that begins so long after arrival. Its hatches wrap around to fit the ship.
pub data Stop { cause: Logged, hatches: Hatches, after: Length, length: Short }
pub type Hatches = List<u8> where it.size <= 3

pub type HourOfDay = Int where 0 <= it <= 24
pub data Time { hour: HourOfDay, minute: Minutes } where hour < 24 or minute == 0

fn Time.total(self) -> Int { @hour * 60 + @minute }
fn Time.show(self) -> Text { "{@hour.zero_pad(2)}:{@minute.zero_pad(2)}" }

pub table Weekday | title: Str {
  monday          | "Mon"
  tuesday         | "Tue"
  wednesday       | "Wed"
  thursday        | "Thu"
  friday          | "Fri"
  saturday        | "Sat"
  sunday          | "Sun"
}

pub data Weekly { day: Weekday, time: Time }

// How long ago the clock last read this. 2026 began on a Thursday.
fn Weekly.age(self, reading: Int) -> Int {
  (reading - (Int(@day) - 3) * 1440 - @time.total()).floor_mod(7 * 1440)
}

fn Weekly.show(self) -> Text { "{@day.title} {@time.show()}" }

// The terms refuse any other.
fn is_weekend(from: Weekly, to: Weekly) -> Bool {
  0 < (from.age(0) - to.age(0)).floor_mod(7 * 1440) < 96 * 60
}

pub data Weekend { from: Weekly, to: Weekly } where is_weekend(from, to)

pub data Times { from: Time, to: Time }

fn Times.show(self) -> Text { "{@from.show()} to {@to.show()}" }

pub type Office = Times where it.from.total() < it.to.total()

pub data Week {
  weekend: Weekend? = none,
  holiday_hours: Times? = none,
  office_hours: Office? = none,
  unless_used: Bool = false,
}

fn Week.json(self) -> Text {
  var text = ""
  if @weekend is some(it) {
    text.add(", \"weekend\": \"{it.from.show()} to {it.to.show()}\"")
  }

  if @holiday_hours is some(it) { text.add(", \"holiday_hours\": \"{it.show()}\"") }
  if @office_hours is some(it) { text.add(", \"office_hours\": \"{it.show()}\"") }
  if @unless_used { text.add(`, "unless_used": true`) }
  text
}

// It begins so long after work has started. Its hatches are as a Stop's.
pub data Overtime { hatches: Hatches, after: Short, length: Short }
pub type OvertimeList = List<Overtime> where it.size <= 3

// The whole ship moves, so long after arrival.
pub data Shift { after: Short, length: Short }
pub type Shifts = List<Shift> where it.size <= 3

pub data Stay {
  harbour: Harbour,
  allowed: Length,
  notice: Short,
  at_sea: Short,      // before arriving
  tendered: Short,    // after arriving
  started: Short,     // likewise
  early: Length,      // how far short of 130 hours the cargo takes, so that most stays are long
  lingers: Short,     // after the last other event
  laid_up: Days = 0,  // after sailing
  stops: List<Stop>,
  week: Week = Week {},
  overtime: OvertimeList = [],
  shifts: Shifts = [],
}

// When an exception applies.
pub type Scope = in_allowance | throughout | not_at_all
pub type Sharing = separate | carry_forward | reversible
pub type HatchCount = Int where 1 <= it <= 100
pub type Stays = List<Stay> where 1 <= it.size <= 3

pub data Voyage {
  season: Season,
  hatches: HatchCount,
  dollars_a_day: u16,
  more_cents: u8,
  scopes: [Scope; 6],  // by Cause
  work_ends_notice: Bool,
  sharing: Sharing,
  stays: Stays,

  // Either list may have shifting without the other.
  shifting_in_exceptions: Bool = false,
  shifting_on_demurrage: Bool = false,
}

pub fn Voyage.cents_a_day(self) -> Int { Int(@dollars_a_day) * 100 + Int(@more_cents) }

fn Voyage.lists(self, cause: Cause, on_demurrage: Bool) -> Bool {
  scope = @scopes[Int(cause)]
  scope == :throughout or (scope == :in_allowance and not on_demurrage)
}

fn Voyage.excepts(self, cause: Cause, left: Int) -> Bool {
  @lists(cause, left == 0) or (cause == :notice and left > 0)
}

fn Stop.from(self) -> Int { @after.total() }
fn Stop.to(self) -> Int { @after.total() + @length.total() }

fn Stop.named(self, hatches: Int) -> List<Int> { wrapped(@hatches, hatches) }

fn Overtime.from(self, stay: Stay) -> Int { stay.started.total() + @after.total() }
fn Overtime.to(self, stay: Stay) -> Int { @from(stay) + @length.total() }

fn Shift.from(self) -> Int { @after.total() }
fn Shift.to(self) -> Int { @after.total() + @length.total() }

fn wrapped(drawn: [u8], hatches: Int) -> List<Int> {
  Set.of(drawn.map(hatch => Int(hatch) % hatches + 1)).keys().sorted()
}

fn place(named: [Int]) -> Text {
  match named.size {
    0 => ""
    1 => " at hatch {named[0]}"
    else => " at hatches {spaced(named)}"
  }
}

fn spaced(numbers: [Int]) -> Text { numbers.map(number => "{number}").join(" ") }

fn Stay.completed(self) -> Int {
  max(max(@tendered.total(), @started.total()), 130 * 60 - @early.total())
}

fn Stay.sailed(self) -> Int {
  ends = @stops.map(stop => stop.to())
    + @overtime.map(spell => spell.to(self))
    + @shifts.map(shift => shift.to())
  max(@completed(), ends.max() else 0) + @lingers.total()
}

pub fn Voyage.arrival(self, at: Int) -> Int {
  utc_midnight(@season.month, @season.day)
    + @stays[..at].sum(stay => stay.at_sea.total() + stay.sailed() + stay.laid_up * 1440)
    + @stays[at].at_sea.total()
}

pub fn Voyage.terms_json(self) -> Text {
  ports = @stays.map(stay => """
    \{"name": "{stay.harbour.title}", "country": "{stay.harbour.country}",
    "time_zone": "{stay.harbour.time_zone}",
    "allowance": "{stay.allowed.show()}", "notice_period": "{stay.notice.show()}"{stay.week.json()}}
    """)
  """
    \{"vessel": "Test", "hatches": {@hatches}, "currency": "USD",
    "demurrage_per_day": {@cents_a_day() / 100}.{(@cents_a_day() % 100).zero_pad(2)},
    "work_ends_notice": {@work_ends_notice}, "sharing": "{@sharing.name}",
    "exceptions": {@exceptions_json(false)}, "exceptions_on_demurrage": {@exceptions_json(true)},
    "ports": [{ports.join(",")}]}
    """
}

fn Voyage.exceptions_json(self, on_demurrage: Bool) -> Text {
  var names = Cause.all.filter(it => @lists(it, on_demurrage)).map(it => "{it.name}")
  has_shifting = if on_demurrage { @shifting_on_demurrage } else { @shifting_in_exceptions }
  if has_shifting { names.push("shifting") }
  json.encode(names)
}

pub fn Voyage.events_csv(self) -> Text {
  var text = "port,time,event,hatches\n"
  for at, stay in @stays {
    var events: List<(Int, Text)> = [
      (0, "arrived,"),
      (stay.tendered.total(), "notice tendered,"),
      (stay.started.total(), "work started,"),
      (stay.completed(), "cargo completed,"),
    ]
    for stop in stay.stops {
      events.push((stop.from(), "{stop.cause.name} began,{spaced(stop.named(@hatches))}"))
      events.push((stop.to(), "{stop.cause.name} ended,{spaced(stop.named(@hatches))}"))
    }

    for spell in stay.overtime {
      named = spaced(wrapped(spell.hatches, @hatches))
      events.push((spell.from(stay), "overtime began,{named}"))
      events.push((spell.to(stay), "overtime ended,{named}"))
    }

    for shift in stay.shifts {
      events.push((shift.from(), "shifting began,"))
      events.push((shift.to(), "shifting ended,"))
    }

    events.push((stay.sailed(), "sailed,"))
    harbour = stay.harbour
    for (after, words) in events.sorted_by(event => event.0) {
      minute = @arrival(at) + after
      text.add("{harbour.title},{harbour.date(minute)} {harbour.clock(minute)},{words}\n")
    }
  }

  text
}

// How one minute counts, in hatch-minutes. `left` is the allowance when it begins.
pub data Counted { allowance: Int, demurrage: Int, left: Int, remark: Text }

// Returns each minute of each stay, as the new counter should count it.
pub fn Voyage.by_new(self) -> List<List<Counted>> {
  effective = List.filled_by(@stays.size, at => @stays[at].takes_effect(@arrival(at)))
  @count((at, arrival, now, left) => @new_minute(@stays[at], arrival, effective[at], now, left))
}

// The same, with the old counter's two faults, and with no working week, overtime or shifting.
pub fn Voyage.by_old(self) -> List<List<Counted>> {
  @count((at, arrival, now, left) => @old_minute(@stays[at], arrival, now, left))
}

// `judge` says how many hatches count in a stay, so many minutes after its arrival, and why.
fn Voyage.count(self, judge: fn(Int, Int, Int, Int) -> (Int, Text)) -> List<List<Counted>> {
  var by_stay = List<List<Counted>>(), left = 0
  if @sharing == :reversible { left = @stays.sum(stay => stay.allowed.total() * @hatches) }
  for at, stay in @stays {
    if @sharing == :separate { left = 0 }
    if @sharing != :reversible { left += stay.allowed.total() * @hatches }

    arrival = @arrival(at)
    var minutes = List<Counted>()
    for now in 0..stay.completed() {
      (hatches, remark) = judge(at, arrival, now, left)
      allowance = if left == 0 { 0 } else { min(hatches, left) }
      minutes.push(Counted { allowance, demurrage: hatches - allowance, left, remark })
      left -= allowance
    }

    minutes.grow_to(stay.sailed(), Counted {
      allowance: 0,
      demurrage: 0,
      left,
      remark: "cargo completed",
    })

    by_stay.push(minutes)
  }

  by_stay
}

// Returns how long after arrival notice takes effect, or the cargo is completed without it.
fn Stay.takes_effect(self, arrival: Int) -> Int {
  office = @week.office_hours else return @tendered.total()
  for now in @tendered.total()..@completed() {
    if office.from.total() <= @harbour.reading(arrival + now) % 1440 < office.to.total()
        and @days_off(arrival + now).is_empty()
        and not @stops.any(it => it.cause == :holiday and it.from() <= now < it.to()) {
      return now
    }
  }

  @completed()
}

fn Voyage.is_under_notice(self, stay: Stay, effective: Int, now: Int) -> Bool {
  now < effective + stay.notice.total() and not (@work_ends_notice and now >= stay.started.total())
}

// Lists the calendar's holidays and the Sunday or weekend that this minute is in.
fn Stay.days_off(self, minute: Int) -> List<(Cause, Text)> {
  var found = List<(Cause, Text)>()
  date = @harbour.date(minute)
  reading = @harbour.reading(minute)
  for days_ahead in -1..=1 {
    day = date.plus_days(days_ahead) else panic("not a date")
    name = holiday(@harbour, day.month, day.day) else continue
    is_on = match (days_ahead, @week.holiday_hours) {
      (0, _) => true
      (_, none) => false
      (1, some(hours)) => reading % 1440 >= hours.from.total()
      (_, some(hours)) => reading % 1440 < hours.to.total()
    }

    if is_on { found.push((:holiday, name)) }
  }

  if @week.weekend is some(it) {
    if it.from.age(reading) < it.to.age(reading) { found.push((:sunday, "weekend")) }
  } else if date.weekday() == 7 {
    found.push((:sunday, "Sunday"))
  }

  found
}

// Lists each thing that's going on, with its name and its hatches.
fn Voyage.going_on(
  self,
  stay: Stay,
  arrival: Int,
  effective: Int,
  now: Int,
) -> List<(Cause, Text, List<Int>)> {
  var found = List<(Cause, Text, List<Int>)>()
  if @is_under_notice(stay, effective, now) {
    wait = if now < stay.tendered.total() { "awaiting notice" } else { "awaiting office hours" }
    found.push((:notice, if now < effective { wait } else { "notice period" }, []))
  }

  for (cause, name) in stay.days_off(arrival + now) { found.push((cause, name, [])) }
  for stop in stay.stops.filter(it => it.from() <= now < it.to()) {
    named = stop.named(@hatches)
    found.push((stop.cause, "{stop.cause.name}{place(named)}", named))
  }

  found
}

fn Voyage.or_all(self, named: [Int]) -> List<Int> {
  if named.is_empty() { List.filled_by(@hatches, at => at + 1) } else { named }
}

fn Voyage.new_minute(
  self,
  stay: Stay,
  arrival: Int,
  effective: Int,
  now: Int,
  left: Int,
) -> (Int, Text) {
  var idle = Set<Int>(), on_overtime = Set<Int>(), names = List<Text>()
  for spell in stay.overtime {
    if not stay.week.unless_used or now < spell.from(stay) or now >= spell.to(stay) { continue }
    named = wrapped(spell.hatches, @hatches)
    names.push("overtime{place(named)}")
    on_overtime.extend(@or_all(named))
  }

  for (cause, name, hatches) in @going_on(stay, arrival, effective, now) {
    if @excepts(cause, left) {
      names.push(name)
      is_day_off = cause == :holiday or cause == :sunday
      idle.extend(@or_all(hatches).filter(hatch => not (is_day_off and on_overtime.has(hatch))))
    } else {
      names.push("{name} (not excepted)")
    }
  }

  // A shift holds every hatch, even on overtime. On demurrage it has to be listed.
  is_let_off = left > 0 or @shifting_on_demurrage
  for _ in stay.shifts.filter(it => it.from() <= now < it.to()) {
    names.push(if is_let_off { "shifting" } else { "shifting (not excepted)" })
    if is_let_off { idle.extend(@or_all([])) }
  }

  working = @hatches - idle.size
  var remark = if names.is_empty() { "time counts" } else { names.sorted().join(" + ") }
  if working != 0 and working != @hatches { remark.add(": {working}/{@hatches} counts") }
  (working, remark)
}

// The old counter only knows of a stoppage if the log's latest word on stoppages was its beginning.
fn Stay.remembered(self, now: Int) -> Stop? {
  var latest = 0, found: Stop? = none
  for stop in @stops {
    if latest <= stop.from() <= now {
      latest = stop.from()
      found = stop
    }

    if latest <= stop.to() <= now {
      latest = stop.to()
      found = none
    }
  }

  found
}

fn Voyage.old_minute(self, stay: Stay, arrival: Int, now: Int, left: Int) -> (Int, Text) {
  if @is_under_notice(stay, stay.tendered.total(), now) and @excepts(:notice, left) {
    return (0, "notice")
  }

  date = stay.harbour.date(arrival + now)
  var working: Int = @hatches, names = List<Text>()
  if holiday(stay.harbour, date.month, date.day) is some(name) and @excepts(:holiday, left) {
    working = 0
    names.push(name)
  } else if date.weekday() == 7 and @excepts(:sunday, left) {
    working = 0
    names.push("Sunday")
  }

  if stay.remembered(now) is some(stop) and @excepts(stop.cause, left) {
    idle = if stop.hatches.is_empty() { @hatches } else { stop.named(@hatches).size }
    working -= idle  // even on a day off
    names.push(
      if idle == @hatches { "{stop.cause.name}" } else { "{idle}/{@hatches} {stop.cause.name}" }
    )
  }

  (working, if names.is_empty() { "time counts" } else { "less {names.join(", less ")}" })
}

// The same voyage with every length in whole hours, so that its events often tie.
pub fn Voyage.on_the_hour(self) -> Voyage {
  stays = @stays.map(stay => Stay {
    ..stay,
    allowed: stay.allowed.whole(),
    notice: stay.notice.whole(),
    at_sea: stay.at_sea.whole(),
    tendered: stay.tendered.whole(),
    started: stay.started.whole(),
    early: stay.early.whole(),
    lingers: stay.lingers.whole(),
    stops: stay.stops.map(it => Stop { ..it, after: it.after.whole(), length: it.length.whole() }),
    overtime: stay.overtime.map(it => Overtime {
      ..it,
      after: it.after.whole(),
      length: it.length.whole(),
    }),
    shifts: stay.shifts.map(it => Shift { after: it.after.whole(), length: it.length.whole() }),
  })

  Voyage { ..self, stays }
}

// The same voyage with nothing that the old counter gets wrong or isn't told of. It has no working
// weeks or shifts, and no stoppage that touches an earlier one or a day off.
pub fn Voyage.without_overlaps(self) -> Voyage {
  var voyage = copy self
  for at, stay in @stays {
    var kept = Stay { ..stay, week: Week {}, shifts: [], stops: [] }
    arrival = voyage.arrival(at)
    for stop in stay.stops {
      if kept.is_clear(arrival, stop) { kept.stops.push(stop) }
    }

    voyage.stays[at] = kept
  }

  voyage
}

fn Stay.is_clear(self, arrival: Int, stop: Stop) -> Bool {
  if @stops.any(it => stop.from() <= it.to() and it.from() <= stop.to()) { return false }
  for now in stop.from()..stop.to() {
    if not @days_off(arrival + now).is_empty() { return false }
  }

  true
}

// Generated values lean toward the small and the empty. This draws a crowded voyage, evenly.
pub fn busy_voyage(season: Season, first: Harbour, sharing: Sharing) -> Voyage {
  var rng = random.new(u64(Int(season) * 100 + Int(first) * 10 + Int(sharing)))
  var scopes = [Scope.in_allowance; 6]
  for edit scope in scopes { scope = Scope.all[rng.below(3)] }
  Voyage {
    season,
    hatches: [1, 2, 3, 7, 8, 11, 100][rng.below(7)],
    dollars_a_day: u16(rng.below(60_000)),
    more_cents: u8(rng.below(100)),
    scopes,
    work_ends_notice: rng.below(2) == 0,
    sharing,
    stays: List.filled_by(3, at => busy_stay(Harbour.all[(Int(first) + at) % 4], edit rng)),
  }
}

fn busy_stay(harbour: Harbour, edit rng: random.Rng) -> Stay {
  Stay {
    harbour,
    allowed: under(37, edit rng),
    notice: under(12, edit rng),
    at_sea: under(12, edit rng),
    tendered: under(12, edit rng),
    started: under(24, edit rng),
    early: Length { hours: 70 + rng.below(37), minutes: rng.below(60) },
    lingers: under(3, edit rng),
    stops: List.filled_by(6, _ => any_stop(37, edit rng)),
  }
}

// It begins within so many hours of arrival.
fn any_stop(hours: Int, edit rng: random.Rng) -> Stop {
  Stop {
    cause: Cause.all[rng.below(4)],
    hatches: List.filled_by(rng.below(4), _ => u8(rng.below(12))),
    after: under(hours, edit rng),
    length: under(18, edit rng),
  }
}

fn under(hours: Int, edit rng: random.Rng) -> Length {
  Length { hours: rng.below(hours), minutes: rng.below(60) }
}

// A small ship's voyage, with long stays, a week between them, and up to 150 stoppages in each.
pub fn long_voyage(season: Season, first: Harbour, sharing: Sharing) -> Voyage {
  var voyage = Voyage { ..busy_voyage(season, first, sharing), hatches: 2 }
  var rng = random.new(u64(3000 + Int(season) * 100 + Int(first) * 10 + Int(sharing)))
  for edit stay in voyage.stays {
    stay.allowed = under(101, edit rng)
    stay.early = under(1, edit rng)
    stay.laid_up = 7
    stay.stops = List.filled_by([4, 8, 16, 150][rng.below(4)], _ => any_stop(101, edit rng))
  }

  voyage
}

// The crowded voyage, with overtime, and each term of the working week at most of its ports.
pub fn working_voyage(season: Season, first: Harbour, sharing: Sharing) -> Voyage {
  var voyage = busy_voyage(season, first, sharing)
  var rng = random.new(u64(1000 + Int(season) * 100 + Int(first) * 10 + Int(sharing)))
  for edit stay in voyage.stays {
    from = Weekly { day: Weekday.all[3 + rng.below(4)], time: any_time(edit rng) }
    to = Weekly { day: Weekday.all[(6 + rng.below(3)) % 7], time: any_time(edit rng) }
    if is_likely(edit rng) and is_weekend(from, to) { stay.week.weekend = Weekend { from, to } }
    if is_likely(edit rng) {
      stay.week.holiday_hours = Times { from: any_time(edit rng), to: any_time(edit rng) }
    }

    times = [any_time(edit rng), any_time(edit rng)].sorted_by(it => it.total())
    if is_likely(edit rng) {
      stay.week.office_hours = Office.of(Times { from: times[0], to: times[1] })
    }

    stay.week.unless_used = is_likely(edit rng)
    stay.overtime = List.filled_by(3, _ => Overtime {
      hatches: List.filled_by(rng.below(4), _ => u8(rng.below(12))),
      after: under(37, edit rng),
      length: under(18, edit rng),
    })
  }

  voyage
}

// The same again, with shifts, which either list of exceptions may have.
pub fn shifting_voyage(season: Season, first: Harbour, sharing: Sharing) -> Voyage {
  var voyage = working_voyage(season, first, sharing)
  var rng = random.new(u64(2000 + Int(season) * 100 + Int(first) * 10 + Int(sharing)))
  for edit stay in voyage.stays {
    stay.shifts =
      List.filled_by(3, _ => Shift { after: under(37, edit rng), length: under(8, edit rng) })
  }

  voyage.shifting_in_exceptions = rng.below(2) == 0
  voyage.shifting_on_demurrage = rng.below(2) == 0
  voyage
}

fn is_likely(edit rng: random.Rng) -> Bool { rng.below(3) > 0 }

// Favours the hours in which the clocks change, and the end of the day.
fn any_time(edit rng: random.Rng) -> Time {
  hour = [2, 3, 24, rng.below(24), rng.below(24)][rng.below(5)]
  Time { hour: HourOfDay(hour), minute: if hour == 24 { 0 } else { rng.below(60) } }
}
