"""The Python side of old_counter.stet."""
from io import BytesIO
from zoneinfo import ZoneInfo

import port_time
from stet import Happening, Line, SpellKind


class Counter:
    def __init__(self, counter):
        self.counter = counter

    @staticmethod
    def open(ports, rules, sharing, work_ends_notice):
        old_ports = [
            port_time.Port(port.country, ZoneInfo.from_file(BytesIO(port.tzif)), port.allowance, port.notice_period)
            for port in ports
        ]
        return Counter(
            port_time.Counter(
                old_ports, rules.hatches, rules.exceptions, rules.exceptions_on_demurrage, sharing, work_ends_notice
            )
        )

    def receive(self, event):
        match event.happening:
            case Happening.reached(milestone):
                self.counter.receive(event.at, milestone)
            case Happening.began(SpellKind.stoppage(cause)):
                self.counter.receive(event.at, "began", cause, event.hatches)
            case Happening.ended(SpellKind.stoppage(cause)):
                self.counter.receive(event.at, "ended", cause, event.hatches)
            case _:  # is_told_of in old_counter.stet holds back the rest, and that file says why
                raise ValueError("the old counter doesn't know of this event")

    def lines(self):
        rows = self.counter.statements[-1]
        return [Line(row.start, row.end, row.allowance, row.demurrage, row.left, row.remark) for row in rows]
