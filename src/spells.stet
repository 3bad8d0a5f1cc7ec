// What can be going on in a call: a stoppage or overtime, for some time, at some hatches.
import ./timesheet { Minute }

// These are the words that the terms use. `sunday` is the weekly day off, so at a port that has a
// `weekend` it means that weekend, and not Sunday.
pub type Cause = notice | holiday | sunday | rain | breakdown | strike | shifting

// Overtime is work that no day off interrupts.
pub type SpellKind = stoppage(Cause) | overtime

// What the log calls it.
pub fn SpellKind.word(self) -> Str {
  match self {
    :stoppage(cause) => cause.name
    :overtime => "overtime"
  }
}

pub data Spell {
  kind: SpellKind,
  from: Minute,
  to: Minute,
  hatches: List<Int> = [],  // numbered from 1, or empty for the whole ship
  label: Text,              // what the statement calls it
}

pub fn Spell.is_day_off(self) -> Bool { @kind is :stoppage(:holiday | :sunday) }

pub fn Spell.is_excepted(self, exceptions: [Cause]) -> Bool {
  @kind is :stoppage(cause) and exceptions.has(cause)
}

pub fn Spell.is_at(self, hatch: Int) -> Bool { @hatches.is_empty() or @hatches.has(hatch) }

// No hatches means the whole ship. The claims use this and not `is_at`, so that a slip there shows.
pub spec fn includes(hatches: [Int], hatch: Int) -> Bool { hatches.size == 0 or hatches.has(hatch) }

pub spec fn Spell.covers(self, hatch: Int, minute: Int) -> Bool {
  @from <= minute < @to and includes(@hatches, hatch)
}

// Says that one of these spells holds the hatch in that minute, for that cause.
pub spec fn is_stopped(spells: [Spell], cause: Cause, hatch: Int, minute: Int) -> Bool {
  any spell in spells {
    spell.kind == :stoppage(cause) and spell.covers(hatch, minute)
  }
}

pub spec fn is_on_overtime(spells: [Spell], hatch: Int, minute: Int) -> Bool {
  any spell in spells { spell.kind == :overtime and spell.covers(hatch, minute) }
}
