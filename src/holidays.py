"""The Python side of holidays.stet."""
from datetime import timedelta

import port_time
from stet import DayOff, NotCovered


def days_off(country, first, last):
    dates = (first + timedelta(days=offset) for offset in range((last - first).days + 1))
    days = (DayOff(day, port_time.holiday_on(country, day), port_time.is_sunday(day)) for day in dates)
    try:
        return [day for day in days if day.holiday or day.is_sunday]
    except port_time.NoCalendar as error:
        raise NotCovered(str(error)) from error
