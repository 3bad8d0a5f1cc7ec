// The old module's counter, and what it's told of a voyage. old_counter.py answers the port.
//
// It has no rules for working weeks, overtime or shifting, and is told of none of them. So its
// statement is the one that the office would have sent, and whatever they change shows among the
// disagreements. Sending them would do harm, too. It remembers one stoppage at a time, so a shift
// that began in the rain would make it forget the rain.
import glue
import ./counting { Rules }
import ./port_log { Event }
import ./spells { SpellKind }
import ./terms { Terms }
import ./timesheet { Line }
import ./voyage { Sharing }

table knows(kind: SpellKind) -> Bool {
  :stoppage(:notice | :holiday | :sunday) => true
  :stoppage(:rain | :breakdown | :strike) => true
  :stoppage(:shifting)                    => false
  :overtime                               => false
}

pub fn is_told_of(event: Event) -> Bool {
  match event.happening {
    :reached(_) => true
    :began(kind) | :ended(kind) => knows(kind)
  }
}

// `Terms.rules` won't do, since it always excepts shifting. The old counter adds notice by itself.
pub fn rules(terms: Terms) -> Rules {
  Rules {
    hatches: terms.hatches,
    exceptions: terms.exceptions.filter(it => knows(:stoppage(it))),
    exceptions_on_demurrage: terms.exceptions_on_demurrage.filter(it => knows(:stoppage(it))),
  }
}

// A port without its working week. The periods are in minutes.
pub data OldPort { country: Text, tzif: List<u8>, allowance: Int, notice_period: Int }

pub fn ports(terms: Terms) -> List<OldPort> {
  terms.ports.map(port => OldPort {
    country: port.country,
    tzif: port.clock.tzif(),
    allowance: port.allowance.minutes,
    notice_period: port.notice_period.minutes,
  })
}

pub foreign type Counter

pub port OldCounter {
  Counter.open(ports: [OldPort], rules: Rules, sharing: Sharing, work_ends_notice: Bool) -> Counter
    fails glue.LibraryError

  // Takes only the events that pass `is_told_of`.
  Counter.receive(edit self, event: Event) fails glue.LibraryError

  // Returns the lines for the port that the ship arrived at last.
  Counter.lines(self) -> List<Line> fails glue.LibraryError
}
