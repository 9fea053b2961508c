// A reception report, and its parts. Each part has a single spelling, so two reports of the same
// reception are equal however a relay wrote them.
import time

// Whole seconds since 1970, up to the end of the year 9999.
pub type Second = Int where 0 <= it <= 253_402_300_799

// A Maidenhead grid square, such as FN31.
pub type Square = Text where is_square(it), "must be a grid square, such as FN31"

pub type BeaconName = Text where is_beacon_name(it), "must be 1 to 32 of A-Z, 0-9, / and -"
pub type Band = Text where is_band(it), "must be 1 to 16 of a-z, 0-9 and ."
pub type Decibels = Int where -999 <= it <= 999

pub data Report { listener: Square, beacon: BeaconName, band: Band, time: Second, signal: Decibels }

fn is_square(text: Str) -> Bool { text.bytes is ['A'..='R', 'A'..='R', '0'..='9', '0'..='9'] }

fn is_beacon_name(text: Str) -> Bool {
  1 <= text.size <= 32 and text.bytes.all(c => c is 'A'..='Z' | '0'..='9' | '/' | '-')
}

fn is_band(text: Str) -> Bool {
  1 <= text.size <= 16 and text.bytes.all(c => c is 'a'..='z' | '0'..='9' | '.')
}

// A locator of six characters, such as FN31pr, stands for the square that it's in.
pub fn parse_square(word: Str) -> Square? {
  locator = word.upper_ascii()
  has_subsquare = locator.bytes is [_, _, _, _, 'A'..='X', 'A'..='X']
  Square.of(if has_subsquare { locator.first_bytes(4) } else { locator })
}

pub fn parse_beacon_name(word: Str) -> BeaconName? { BeaconName.of(word.upper_ascii()) }

pub fn parse_band(word: Str) -> Band? { Band.of(word.lower_ascii()) }

// Reads an RFC 3339 time, and drops any fraction of a second.
pub fn parse_any_time(word: Str) -> Int? { (try time.parse(word)).seconds() }

pub fn parse_time(word: Str) -> Second? { Second.of(try parse_any_time(word)) }

pub fn parse_signal(word: Str) -> Decibels? { Decibels.of(try word.to_int()) }

// The same reception, with its beacon called by this name.
pub fn Report.under(self, name: BeaconName) -> Report { Report { ..self, beacon: name } }

// No part has a space in it, so different reports have different contents.
pub fn Report.contents(self) -> Text { "{@listener} {@beacon} {@band} {@time} {@signal}" }
