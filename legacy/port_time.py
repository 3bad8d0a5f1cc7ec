"""The office's port time counter, with its calendar of holidays.

The counter is right so long as stoppages come one at a time. Where they overlap it has two faults,
which are left as they are, since the command exists to price them:

- It remembers only one stoppage. A second replaces the first, and the end of either restarts the clock.
- It deducts a day off and a stoppage separately, so rain on a holiday winds the clock back.
"""
from dataclasses import dataclass
from datetime import date, datetime, time, timedelta, tzinfo

FIRST_YEAR, LAST_YEAR = 2000, 2099
SUNDAY = 6


def orthodox_easter(year):
    """Meeus's rule for the Julian Easter, which is 13 days behind our calendar until 2099."""
    moon = (19 * (year % 19) + 15) % 30
    weekday = (2 * (year % 4) + 4 * (year % 7) - moon + 34) % 7
    return date(year, 3, 22) + timedelta(days=moon + weekday + 13)


def western_easter(year):
    """Gauss's rule, with the constants for 1900 to 2099."""
    moon = (19 * (year % 19) + 24) % 30
    weekday = (2 * (year % 4) + 4 * (year % 7) + 6 * moon + 5) % 7
    is_a_week_late = weekday == 6 and moon >= 28
    return date(year, 3, 22) + timedelta(days=moon + weekday - (7 if is_a_week_late else 0))


GREEK_FIXED = {
    (1, 1): "New Year's Day",
    (1, 6): "Epiphany",
    (3, 25): "Independence Day",
    (5, 1): "Labour Day",
    (8, 15): "Dormition",
    (10, 28): "Ochi Day",
    (12, 25): "Christmas Day",
    (12, 26): "Second Day of Christmas",
}
GREEK_MOVABLE = {-48: "Clean Monday", -2: "Good Friday", 0: "Easter", 1: "Easter Monday", 50: "Whit Monday"}

# For each country: its Easter, its holidays by month and day, and its holidays by days from Easter.
CALENDARS = {
    "CY": (
        orthodox_easter,
        {**GREEK_FIXED, (4, 1): "National Day", (10, 1): "Cyprus Independence Day"},
        GREEK_MOVABLE,
    ),
    "DE": (
        western_easter,
        {
            (1, 1): "New Year's Day",
            (5, 1): "Labour Day",
            (10, 3): "Unity Day",
            (12, 25): "Christmas Day",
            (12, 26): "Second Day of Christmas",
        },
        {-2: "Good Friday", 1: "Easter Monday", 39: "Ascension Day", 50: "Whit Monday"},
    ),
    "GR": (orthodox_easter, GREEK_FIXED, GREEK_MOVABLE),
    "IT": (
        western_easter,
        {
            (1, 1): "New Year's Day",
            (1, 6): "Epiphany",
            (4, 25): "Liberation Day",
            (5, 1): "Labour Day",
            (6, 2): "Republic Day",
            (8, 15): "Assumption",
            (11, 1): "All Saints' Day",
            (12, 8): "Immaculate Conception",
            (12, 25): "Christmas Day",
            (12, 26): "Saint Stephen's Day",
        },
        {0: "Easter", 1: "Easter Monday"},
    ),
}


class NoCalendar(ValueError):
    """The calendar doesn't cover that country or year."""


def holiday_on(country, day):
    """Returns the name of the holiday on that day, or None."""
    if country not in CALENDARS:
        raise NoCalendar(f"no calendar for {country}, only for {', '.join(CALENDARS)}")
    if not FIRST_YEAR <= day.year <= LAST_YEAR:
        raise NoCalendar(f"no calendar for {day.year}, only for {FIRST_YEAR} to {LAST_YEAR}")

    easter, fixed, movable = CALENDARS[country]
    return movable.get((day - easter(day.year)).days) or fixed.get((day.month, day.day))


def is_sunday(day):
    return day.weekday() == SUNDAY


@dataclass
class Port:
    country: str
    zone: tzinfo
    allowance: int  # minutes
    notice_period: int  # minutes


@dataclass
class Row:
    """Times are minutes since 1970, and amounts are minutes of one hatch."""

    start: int
    end: int
    allowance: int  # taken in each minute
    demurrage: int  # charged in each minute
    left: int  # at the start
    remark: str


class Counter:
    """Counts down a voyage's allowance. Give it each event as it happens."""

    def __init__(self, ports, hatches, exceptions, exceptions_on_demurrage, sharing, work_ends_notice):
        self.ports = ports
        self.hatches = hatches
        self.exceptions = {"notice", *exceptions}
        self.exceptions_on_demurrage = set(exceptions_on_demurrage)
        self.sharing = sharing
        self.work_ends_notice = work_ends_notice

        self.statements = []  # a list of rows for each port so far
        self.left = sum(port.allowance for port in ports) * hatches if sharing == "reversible" else 0
        self.port = None  # None while at sea

    def receive(self, minute, event, cause=None, hatches=()):
        if event == "arrived":
            self._arrive(minute)
            return
        if self.port is None:
            raise ValueError(f"{event} while the ship is at sea")
        if minute < self.now:
            raise ValueError(f"{event} is out of order")

        while self.now < minute:
            self._count_toward(minute)

        if event == "tendered":
            if self.notice_ends is None:
                self.notice_ends = minute + self.port.notice_period
        elif event == "started":
            if self.work_ends_notice:
                self.notice_ends = minute
        elif event == "began":
            self.stoppage = (cause, len(hatches) or self.hatches)
        elif event == "ended":
            self.stoppage = None
        elif event == "completed":
            self.is_completed = True
        elif event == "sailed":
            self.port = None
        else:
            raise ValueError(f"unknown event {event}")

    def _arrive(self, minute):
        self.port = self.ports[len(self.statements)]
        self.statements.append([])
        self.now = minute
        self.notice_ends = None
        self.stoppage = None
        self.is_completed = False
        if self.sharing == "separate":
            self.left = 0
        if self.sharing != "reversible":
            self.left += self.port.allowance * self.hatches

    def _count_toward(self, minute):
        """Counts as far as the minute, or to midnight or the end of the notice or the allowance."""
        if self.is_completed:  # the clock has stopped for good, so midnights don't matter
            self._record(Row(self.now, minute, 0, 0, self.left, "cargo completed"))
            self.now = minute
            return

        today = datetime.fromtimestamp(self.now * 60, self.port.zone).date()
        midnight = datetime.combine(today + timedelta(days=1), time(), self.port.zone)
        if midnight.timestamp() <= self.now * 60:  # the clocks went back across it
            midnight = midnight.replace(fold=1)
        end = min(minute, int(midnight.timestamp()) // 60)
        if self.notice_ends is not None and self.now < self.notice_ends:
            end = min(end, self.notice_ends)

        counting, remark = self._hatches_counting(today)
        allowance = min(counting, self.left) if self.left > 0 else 0
        if allowance > 0:
            end = min(end, self.now + self.left // allowance)

        self._record(Row(self.now, end, allowance, counting - allowance, self.left, remark))
        self.left -= allowance * (end - self.now)
        self.now = end

    def _hatches_counting(self, today):
        exceptions = self.exceptions if self.left > 0 else self.exceptions_on_demurrage
        if "notice" in exceptions and (self.notice_ends is None or self.now < self.notice_ends):
            return 0, "notice"

        deductions = []
        holiday = holiday_on(self.port.country, today)
        if holiday and "holiday" in exceptions:
            deductions.append((holiday, self.hatches))
        elif is_sunday(today) and "sunday" in exceptions:
            deductions.append(("Sunday", self.hatches))
        if self.stoppage and self.stoppage[0] in exceptions:
            deductions.append(self.stoppage)

        counting = self.hatches - sum(idle for _, idle in deductions)
        remarks = [name if idle == self.hatches else f"{idle}/{self.hatches} {name}" for name, idle in deductions]
        return counting, ", ".join(f"less {remark}" for remark in remarks) or "time counts"

    def _record(self, row):
        rows = self.statements[-1]
        last = rows[-1] if rows else None
        if last and (last.allowance, last.demurrage, last.remark) == (row.allowance, row.demurrage, row.remark):
            last.end = row.end
        else:
            rows.append(row)
