// The old module's counter. old_counter.py answers the port.
import glue
import ./counting { Rules }
import ./port_log { Event }
import ./timesheet { Line }
import ./voyage { Sharing }

// The periods are in minutes.
pub data OldPort { country: Text, tzif: List<u8>, allowance: Int, notice_period: Int }

pub foreign type Counter

pub port OldCounter {
  Counter.open(ports: [OldPort], rules: Rules, sharing: Sharing, work_ends_notice: Bool) -> Counter
    fails glue.LibraryError

  Counter.receive(edit self, event: Event) fails glue.LibraryError

  // Returns the lines for the port that the ship arrived at last.
  Counter.lines(self) -> List<Line> fails glue.LibraryError
}
