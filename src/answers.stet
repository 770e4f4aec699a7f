// What the service can say about an address.
import json { Json }

// Seven places is about a centimeter.
pub type Degrees = Decimal(7)
pub type Latitude = Degrees where -90 <= it <= 90
pub type Longitude = Degrees where -180 <= it <= 180

// Nominatim's scale, which goes from a continent to a house.
pub type Rank = Int where 0 <= it <= 30

// The service may give no rank or name, and older checkpoints have neither.
pub data Place { latitude: Latitude, longitude: Longitude, rank: Rank? = none, name: Text? = none }

// How exact a place is, from the most exact. The output has these names.
pub table Level | lowest_rank: Rank {
  building      | 28
  street        | 26
  locality      | 13
  region        | 0
}

// Returns none if it's unknown.
pub fn Place.precision(self) -> Level? {
  rank = try @rank
  Level.all.first_where(level => rank >= level.lowest_rank)
}

pub fn Place.is_good_enough(self, at_least: Level?) -> Bool {
  claim result == @is_as_exact_as(at_least)

  level = at_least else return true
  @rank is some(rank) and rank >= level.lowest_rank
}

pub spec fn Place.is_as_exact_as(self, at_least: Level?) -> Bool {
  match at_least {
    some(:building) => @rank is some(28..=30)
    some(:street) => @rank is some(26..=30)
    some(:locality) => @rank is some(13..=30)
    some(:region) => @rank is some(0..=30)
    none => true
  }
}

// An answer is final, so its address is never sent again. `rejected` means that the service
// wouldn't take the address as a query.
pub type Answer = found(Place) | no_match | rejected
pub Answer is Json

// What a search is limited to, as the value of `countrycodes`, such as "ca,us". Where it's
// optional, none is the whole world.
pub type Countries = Text

// An answer holds only for the countries that were searched, so it's kept with them.
pub data Recorded { answer: Answer, countries: Countries? = none }

// What has been recorded for each normalized address.
pub type Answers = Map<Text, Recorded>
