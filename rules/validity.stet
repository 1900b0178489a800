// Which rules are refused as invalid, and the mistake that's named.
part of rules

// A `min_days` below 1 suggests that nights were counted, and each of the next three would silently
// make every day unavailable. `latest` before `earliest` isn't a mistake, since with a day's notice
// it comes about by itself when a season ends.
pub type InvalidRules =
  | min_days_below_one
  | max_days_below_min
  | no_start_weekdays
  | no_end_weekdays
  | min_nights_below_one
  | max_nights_below_min
  | booking_ends_before_it_begins(arrival: Date, departure: Date)
  | season_min_nights_below_one(first: Date, last: Date)
  | season_ends_before_it_begins(first: Date, last: Date)

InvalidRules is Shown {
  fn text(self) -> Text {
    match self {
      :min_days_below_one => "min_days is less than 1"
      :max_days_below_min => "max_days is less than min_days"
      :no_start_weekdays => "start_weekdays is empty"
      :no_end_weekdays => "end_weekdays is empty"
      :min_nights_below_one => "min_nights is less than 1"
      :max_nights_below_min => "max_nights is less than min_nights"
      :booking_ends_before_it_begins(arrival, departure) =>
        "the booking from {arrival} to {departure} ends before it begins"
      :season_min_nights_below_one(first, last) =>
        "the season from {first} to {last} has a minimum of less than 1 night"
      :season_ends_before_it_begins(first, last) =>
        "the season from {first} to {last} ends before it begins"
    }
  }
}

internal fn Rules.mistake(self) -> InvalidRules? {
  claim (result is none) == @is_valid()
  claim if result is some(mistake) { @has_mistake(mistake) }

  // Apart from a minimum below 1, rules without stay terms are refused only if nobody could choose
  // a range under them.
  claim if result is not none and @min_days >= 1 and @stay_terms is none {
    every first: Date { not @has_end(first) }
  }

  if @min_days < 1 { return :min_days_below_one }
  if @max_days is some(most) and most < @min_days { return :max_days_below_min }
  if @start_weekdays.is_empty() { return :no_start_weekdays }
  if @end_weekdays.is_empty() { return :no_end_weekdays }
  mistake_in_terms(try @stay_terms)
}

fn mistake_in_terms(terms: StayTerms) -> InvalidRules? {
  claim (result is none) == every mistake: InvalidRules { not terms_have_mistake(terms, mistake) }
  claim if result is some(mistake) { terms_have_mistake(terms, mistake) }

  if terms.min_nights < 1 { return :min_nights_below_one }
  if terms.max_nights is some(most) and most < terms.min_nights { return :max_nights_below_min }

  backward_booking =
    terms.bookings.first_where(booking => booking.departure.is_before(booking.arrival))
  if backward_booking is some(bad) {
    return :booking_ends_before_it_begins(bad.arrival, bad.departure)
  }

  nightless_season =
    terms.seasons.first_where(season => season.min_nights is some(least) and least < 1)
  if nightless_season is some(bad) { return :season_min_nights_below_one(bad.first, bad.last) }

  backward_season = terms.seasons.first_where(season => season.last.is_before(season.first))
  if backward_season is some(bad) { return :season_ends_before_it_begins(bad.first, bad.last) }

  none
}

// The rest says which rules are valid. Claims are written in these terms, and no code calls them.

pub spec fn Rules.is_valid(self) -> Bool {
  every mistake: InvalidRules { not @has_mistake(mistake) }
}

pub spec fn Rules.has_mistake(self, mistake: InvalidRules) -> Bool {
  match mistake {
    :min_days_below_one => @min_days < 1
    :max_days_below_min => @max_days is some(most) and most < @min_days
    :no_start_weekdays => @start_weekdays.size == 0
    :no_end_weekdays => @end_weekdays.size == 0
    else => @stay_terms is some(terms) and terms_have_mistake(terms, mistake)
  }
}

spec fn terms_have_mistake(terms: StayTerms, mistake: InvalidRules) -> Bool {
  match mistake {
    :min_nights_below_one => terms.min_nights < 1
    :max_nights_below_min => terms.max_nights is some(most) and most < terms.min_nights
    :booking_ends_before_it_begins(arrival, departure) =>
      precedes(departure, arrival) and terms.bookings.has(Booking { arrival, departure })
    :season_min_nights_below_one(first, last) => any season in terms.seasons {
      season.has_dates(first, last) and season.min_nights is some(least) and least < 1
    }
    :season_ends_before_it_begins(first, last) => precedes(last, first)
      and any season in terms.seasons { season.has_dates(first, last) }
    else => false
  }
}

// The passing of time never makes rules invalid, whichever of their dates move with it.
pub proof fn dates_never_make_rules_invalid(rules: Rules, later: Rules) {
  require rules.is_valid()
  require later.min_days == rules.min_days and later.max_days == rules.max_days
  require later.start_weekdays == rules.start_weekdays and later.end_weekdays == rules.end_weekdays
  require later.stay_terms == rules.stay_terms

  claim later.is_valid()
}
