// The terms for letting by the night. Under them, a range's first day is an arrival and its last a
// departure, and it takes the night of each of its days but the last.
import time { Date }
import ./rules { InvalidRules }

pub data StayTerms { min_nights: Int = 1, max_nights: Int? = none }

internal fn StayTerms.mistake(self) -> InvalidRules? {
  claim (result is none) == every mistake in InvalidRules.all { not @has_mistake(mistake) }
  claim if result is some(mistake) { @has_mistake(mistake) }

  if @min_nights < 1 { return :min_nights_below_one }
  if @max_nights is some(most) and most < @min_nights { return :max_nights_below_min }
  none
}

// The rest says what the terms mean. Claims are written in these terms, and no code calls them.

pub spec fn StayTerms.has_mistake(self, mistake: InvalidRules) -> Bool {
  match mistake {
    :min_nights_below_one => @min_nights < 1
    :max_nights_below_min => @max_nights is some(most) and most < @min_nights
    else => false
  }
}

pub spec fn StayTerms.allows(self, arrival: Date, departure: Date) -> Bool {
  @min_nights <= night_count(arrival, departure)
    and (if @max_nights is some(most) { night_count(arrival, departure) <= most })
}

pub spec fn night_count(arrival: Date, departure: Date) -> Int {
  time.epoch_day(departure) - time.epoch_day(arrival)
}
