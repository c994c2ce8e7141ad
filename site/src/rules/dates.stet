// The ways in which the page writes a date.
import time { Date }
import zone

// As in "March 12".
pub fn month_and_day(date: Date) -> Text { zone.format("%B %-d", date.start_of_day()) }

// As in "Mar 12".
pub fn short(date: Date) -> Text { zone.format("%b %-d", date.start_of_day()) }

pub fn month_and_year(date: Date) -> Text { zone.format("%B %Y", date.start_of_day()) }

pub fn weekday(date: Date) -> Text { zone.format("%A", date.start_of_day()) }

// As in "Wednesday, March 12".
pub fn long(date: Date) -> Text { "{weekday(date)}, {month_and_day(date)}" }

expect long(Date { year: 2003, month: 3, day: 2 }) == "Sunday, March 2"
expect short(Date { year: 2003, month: 9, day: 23 }) == "Sep 23"
