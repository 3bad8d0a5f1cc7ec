// Reads the log of port events, and refuses one that leaves it unclear what happened.
import csv
import ./spells { Spell, SpellKind, includes }
import ./terms { Port, Terms }
import ./timesheet { Minute }

// Each of these happens once in a call.
pub table Milestone | words: Str {
  arrived           | "arrived"
  tendered          | "notice tendered"
  started           | "work started"
  completed         | "cargo completed"
  sailed            | "sailed"
}

table must_follow(milestone: Milestone) -> List<Milestone> {
  :arrived              => []
  :tendered or :started => [:arrived]
  :completed            => [:tendered, :started]
  :sailed               => [:completed]
}

pub type Happening = reached(Milestone) | began(SpellKind) | ended(SpellKind)

pub data Event { at: Minute, happening: Happening, hatches: List<Int> }

// What the log says of one call. The spells are its events, paired up.
pub data LoggedCall {
  port: Port,
  events: List<Event> = [],
  times: Map<Milestone, Minute> = Map(),
  spells: List<Spell> = [],
}

pub fn LoggedCall.time_of(self, milestone: Milestone) -> Minute {
  @times.get(milestone) else panic("a ship can't sail before reaching every milestone")
}

pub data BadLog { line: Int, reason: Text }

pub BadLog is Shown {
  fn text(self) -> Text { "line {@line}: {@reason}" }
}

data Refusal { reason: Text }

data Row is csv.Csv { port: Text, time: Text, event: Text, hatches: Text }

const padding = ascii_set(" \t")

type Reading {
  finished: List<LoggedCall> = [],
  current: LoggedCall? = none,
  unended: List<Event> = [],
  latest: Minute = 0,
}

// How many times this has happened to the hatch, up to and including `minute`.
spec fn so_far(events: [Event], happening: Happening, hatch: Int, minute: Int) -> Int {
  events.count(it => it.happening == happening and it.at <= minute and includes(it.hatches, hatch))
}

spec fn covering(spells: [Spell], kind: SpellKind, hatch: Int, minute: Int) -> Int {
  spells.count(it => it.kind == kind and it.covers(hatch, minute))
}

// Says that in each minute, a hatch has as many spells of a kind as have begun and not ended. So
// the end of one can't release it from another. Those in `unended` are still to be paired.
spec fn is_paired(logged: LoggedCall, unended: [Event]) -> Bool {
  every kind: SpellKind, hatch: Int, minute: Int {
    covering(logged.spells, kind, hatch, minute) + so_far(unended, :began(kind), hatch, minute)
      == so_far(logged.events, :began(kind), hatch, minute)
        - so_far(logged.events, :ended(kind), hatch, minute)
  }
}

// Says that the call's times are those of its events.
spec fn has_logged_times(logged: LoggedCall) -> Bool {
  every milestone: Milestone, at: Minute {
    (logged.times.get(milestone) == at)
      == any event in logged.events { event.happening == :reached(milestone) and event.at == at }
  }
}

// Says that each shift holds every hatch.
spec fn shifts_whole_ship(logged: LoggedCall) -> Bool {
  every spell in logged.spells {
    spell.kind != :stoppage(:shifting) or spell.hatches.size == 0
  }
}

spec fn is_faithful(logged: LoggedCall, port: Port?, unended: [Event]) -> Bool {
  port == logged.port
    and has_logged_times(logged)
    and is_paired(logged, unended)
    and shifts_whole_ship(logged)
}

spec fn have_begun(unended: [Event], now: Int) -> Bool {
  every event in unended { event.happening is :began(_) and event.at <= now }
}

spec fn Reading.is_sound(self, terms: Terms) -> Bool {
  every at, logged in @finished { is_faithful(logged, terms.ports.get(at), []) }
    and have_begun(@unended, @latest)
    and if @current is some(logged) {
      is_faithful(logged, terms.ports.get(@finished.size), @unended)
    } else {
      @unended.size == 0
    }
}

// Returns a LoggedCall for each of the terms' ports.
pub fn read(text: Str, terms: Terms) -> List<LoggedCall> {
  claim if succeeds {
    result.size == terms.ports.size
      and every at, logged in result { is_faithful(logged, terms.ports[at], []) }
  }

  var rows = open_rows(text), reading = Reading {}
  while rows.next() {
    // What will hold of the whole log holds after each row, allowing for the unended spells.
    invariant reading.is_sound(terms)

    row = rows.decode<Row>(csv.RecordOptions { trim_cells: true })
    reading.add(row, terms) catch Refusal(e) { fail BadLog { line: rows.line, reason: e.reason } }
  }

  if terms.ports.get(reading.finished.size) is some(port) {
    fail BadLog { line: rows.line, reason: "the log ends before the ship sails from {port.name}" }
  }

  reading.finished
}

// Any other column would take in what's typed by mistake, such as the rows between two ditto marks.
fn open_rows(text: Str) -> csv.Reader {
  var rows = csv.named_reader(text, ',')
  rows.rename_columns(name => name.trim_chars(padding))
  if not rows.names.all(name => csv.column_names<Row>().has(name)) {
    fail BadLog {
      line: rows.line,
      reason: "the log can't have any column but port, time, event and hatches",
    }
  }

  rows
}

fn Reading.add(edit self, row: Row, terms: Terms) {
  proved require @is_sound(terms)
  claim if succeeds { @is_sound(terms) }

  port = terms.ports.get(@finished.size)
    else fail Refusal { reason: "the terms have no more ports" }
  if row.port != port.name { fail Refusal { reason: "expected an event at {port.name}" } }

  event = parse_event(row, port, terms.hatches)
  if event.at < @latest {
    fail Refusal { reason: "this is earlier than the event before it" }
  }

  @latest = event.at

  has_started = @current is some(logged) and logged.times.has(:started)
  if event.happening == :began(:overtime) and not has_started {
    fail Refusal { reason: "'work started' has to come before 'overtime began'" }
  }

  if @current is none and event.happening == :reached(:arrived) { @current = LoggedCall { port } }
  var logged = @current.take() else fail Refusal { reason: "the ship hasn't arrived yet" }
  logged.record(event, edit @unended)
  if event.happening != :reached(:sailed) {
    @current = logged
  } else if @unended.first() is some(start) {
    fail Refusal { reason: "the {start.label()} of {port.clock.show(start.at)} hasn't ended" }
  } else {
    @finished.push(logged)
  }
}

fn LoggedCall.record(edit self, event: Event, edit unended: List<Event>) {
  proved require has_logged_times(self), is_paired(self, unended), have_begun(unended, event.at)
  proved require shifts_whole_ship(self)
  proved require event.happening != :ended(:stoppage(:shifting)) or event.hatches.size == 0
  claim @port == old @port
  claim if succeeds { has_logged_times(self) }
  claim if succeeds { is_paired(self, unended) and have_begun(unended, event.at) }
  claim if succeeds { shifts_whole_ship(self) }

  match event.happening {
    :reached(milestone) => @reach(milestone, event.at)
    :began(_) => unended.push(event)
    :ended(kind) => {
      from = take_start(edit unended, :began(kind), event)
      @spells.push(Spell { kind, from, to: event.at, hatches: event.hatches, label: event.label() })
    }
  }

  @events.push(event)
}

fn LoggedCall.reach(edit self, milestone: Milestone, at: Minute) {
  if @times.has(milestone) {
    fail Refusal { reason: "this call already has '{milestone.words}'" }
  }

  for earlier in must_follow(milestone) {
    if not @times.has(earlier) {
      fail Refusal { reason: "'{earlier.words}' has to come first" }
    }
  }

  @times[milestone] = at
}

// Removes the event that `end` pairs with, and returns its time. If two alike are going on, it
// doesn't matter which one ends, since the other still holds.
fn take_start(edit unended: List<Event>, began: Happening, end: Event) -> Minute {
  at = unended.find_last_where(start => start.happening == began and start.hatches == end.hatches)
    else fail Refusal { reason: "no {end.label()} has begun" }
  unended.remove(at).at
}

// Names what the event is about, as in "rain at hatches 1 2".
fn Event.label(self) -> Text {
  name = match @happening {
    :reached(milestone) => milestone.words
    :began(kind) | :ended(kind) => kind.word()
  }

  if @hatches.is_empty() { return name }
  numbers = @hatches.map(hatch => "{hatch}").join(" ")
  "{name} at {if @hatches.size == 1 { "hatch" } else { "hatches" }} {numbers}"
}

fn parse_event(row: Row, port: Port, hatch_count: Int) -> Event {
  claim if succeeds
      and result.happening is :began(:stoppage(:shifting)) | :ended(:stoppage(:shifting)) {
    result.hatches.size == 0
  }

  at = port.clock.parse(row.time) catch e { fail Refusal { reason: e.message } }
  happening = parse_happening(row.event)
    else fail Refusal { reason: "'{row.event}' isn't an event" }
  is_shift = happening is :began(:stoppage(:shifting)) | :ended(:stoppage(:shifting))
  if is_shift and not row.hatches.is_blank() {
    fail Refusal { reason: "shifting can't name hatches, since the whole ship moves" }
  }

  var hatches = List<Int>()
  for word in row.hatches.words() {
    if word.parse_digits(10) is some(hatch) and 1 <= hatch <= hatch_count {
      hatches.push_unique(hatch)
    } else {
      fail Refusal {
        reason: "hatches must be numbers from 1 to {hatch_count}, with spaces between",
      }
    }
  }

  if happening is :reached(_) and not hatches.is_empty() {
    fail Refusal { reason: "only a stoppage can name hatches" }
  }

  Event { at, happening, hatches: hatches.sorted() }
}

// Notice periods and Sundays are worked out, and not logged. A local holiday may be logged.
const logged_kinds: List<SpellKind> = [
  :stoppage(:rain),
  :stoppage(:breakdown),
  :stoppage(:strike),
  :stoppage(:holiday),
  :stoppage(:shifting),
  :overtime,
]

fn parse_happening(words: Str) -> Happening? {
  for milestone in Milestone.all {
    if words == milestone.words { return :reached(milestone) }
  }

  (name, some(verb)) = words.cut(' ') else return none
  kind = try logged_kinds.first_where(it => it.word() == name)
  match verb {
    "began" => :began(kind)
    "ended" => :ended(kind)
    else => none
  }
}
