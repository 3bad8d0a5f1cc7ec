// Inputs that the tests of several modules share.
import ./port_clock { PortClock }

pub const sample_terms: Str = embed "../sample/terms.json"
pub const sample_events: Str = embed "../sample/events.csv"

// Returns a log of these rows, each of which is a time, an event and its hatches.
pub fn log_at_volos(rows: [Text]) -> Text {
  "port,time,event,hatches\n" + rows.map(row => "Volos,{row}\n").join("")
}

pub fn clock_in(time_zone: Str) -> PortClock { PortClock.read(time_zone) else panic("not a zone") }

pub fn athens() -> PortClock { clock_in("Europe/Athens") }
