// Which paths and bands a query asks about.
import ./openings { Channel }
import ./report { Band, Square }

// A part that's none was given as a star, and matches all.
pub data Pattern { from: Square? = none, to: Square? = none, band: Band? = none }

// As in "* IO91 20m". The indexes of openings are keyed by this.
pub fn Pattern.key(self) -> Text { "{or_star(@from)} {or_star(@to)} {or_star(@band)}" }

fn or_star(part: Text?) -> Text { part else "*" }

pub fn Pattern.from_anywhere(self) -> Pattern { Pattern { ..self, from: none } }

// Returns the only channel that it matches, if it has no stars.
pub fn Pattern.channel(self) -> Channel? { openings.channel_of(try @from, try @to, try @band) }

pub fn Pattern.matches(self, channel: Channel) -> Bool {
  (from, to, band) = openings.parts_of(channel)
  (@from is none or @from == from)
    and (@to is none or @to == to)
    and (@band is none or @band == band)
}

pub proof fn only_a_star_matches_others(pattern: Pattern, from: Square, to: Square, band: Band) {
  claim pattern.matches(openings.channel_of(from, to, band))
    == ((pattern.from else from) == from
      and (pattern.to else to) == to
      and (pattern.band else band) == band)
}
