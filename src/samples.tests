// Short ways for tests to write their values.
import time
import ./wall_clock { Hours, WallClock }

pub fn date(text: Str) -> time.Date { time.Date.read(text) else panic("not a date") }

pub fn hours(text: Str) -> Hours { Hours.read(text) else panic("not hours") }

pub fn london() -> WallClock { WallClock.read("Europe/London") else panic("no such zone") }
