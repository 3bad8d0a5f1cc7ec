"""The office's port time counter, with its calendar of holidays."""
from datetime import date, timedelta

FIRST_YEAR, LAST_YEAR = 2000, 2099
SUNDAY = 6


def orthodox_easter(year):
    """Meeus's rule for the Julian Easter, which is 13 days behind our calendar until 2099."""
    moon = (19 * (year % 19) + 15) % 30
    weekday = (2 * (year % 4) + 4 * (year % 7) - moon + 34) % 7
    return date(year, 3, 22) + timedelta(days=moon + weekday + 13)


def western_easter(year):
    """Gauss's rule, with the constants for 1900 to 2099."""
    moon = (19 * (year % 19) + 24) % 30
    weekday = (2 * (year % 4) + 4 * (year % 7) + 6 * moon + 5) % 7
    is_a_week_late = weekday == 6 and moon >= 28
    return date(year, 3, 22) + timedelta(days=moon + weekday - (7 if is_a_week_late else 0))


GREEK_FIXED = {
    (1, 1): "New Year's Day",
    (1, 6): "Epiphany",
    (3, 25): "Independence Day",
    (5, 1): "Labour Day",
    (8, 15): "Dormition",
    (10, 28): "Ochi Day",
    (12, 25): "Christmas Day",
    (12, 26): "Second Day of Christmas",
}
GREEK_MOVABLE = {-48: "Clean Monday", -2: "Good Friday", 0: "Easter", 1: "Easter Monday", 50: "Whit Monday"}

# For each country: its Easter, its holidays by month and day, and its holidays by days from Easter.
CALENDARS = {
    "CY": (
        orthodox_easter,
        {**GREEK_FIXED, (4, 1): "National Day", (10, 1): "Cyprus Independence Day"},
        GREEK_MOVABLE,
    ),
    "DE": (
        western_easter,
        {
            (1, 1): "New Year's Day",
            (5, 1): "Labour Day",
            (10, 3): "Unity Day",
            (12, 25): "Christmas Day",
            (12, 26): "Second Day of Christmas",
        },
        {-2: "Good Friday", 1: "Easter Monday", 39: "Ascension Day", 50: "Whit Monday"},
    ),
    "GR": (orthodox_easter, GREEK_FIXED, GREEK_MOVABLE),
    "IT": (
        western_easter,
        {
            (1, 1): "New Year's Day",
            (1, 6): "Epiphany",
            (4, 25): "Liberation Day",
            (5, 1): "Labour Day",
            (6, 2): "Republic Day",
            (8, 15): "Assumption",
            (11, 1): "All Saints' Day",
            (12, 8): "Immaculate Conception",
            (12, 25): "Christmas Day",
            (12, 26): "Saint Stephen's Day",
        },
        {0: "Easter", 1: "Easter Monday"},
    ),
}


def holiday_on(country, day):
    """Returns the name of the holiday on that day, or None."""
    if country not in CALENDARS:
        raise ValueError(f"no calendar for {country}, only for {', '.join(CALENDARS)}")
    if not FIRST_YEAR <= day.year <= LAST_YEAR:
        raise ValueError(f"no calendar for {day.year}, only for {FIRST_YEAR} to {LAST_YEAR}")

    easter, fixed, movable = CALENDARS[country]
    return movable.get((day - easter(day.year)).days) or fixed.get((day.month, day.day))


def is_sunday(day):
    return day.weekday() == SUNDAY
