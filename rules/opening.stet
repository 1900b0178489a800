// The day on which a picker opens.
part of rules

// Today, or else the nearest day to it from `earliest` to `latest`, if there are any such days.
internal fn Rules.opening_day(self) -> Date {
  if @earliest is some(earliest) and @latest is some(latest) and latest < earliest { return @today }

  if @earliest is some(earliest) and @today < earliest { return earliest }
  if @latest is some(latest) and latest < @today { return latest }
  @today
}

// Whether this is the nearest day to today from `earliest` to `latest`.
pub spec fn Rules.is_nearest_to_today(self, day: Date) -> Bool {
  @is_in_limits(day) and every other: Date {
    if @is_in_limits(other) { days_apart(day, @today) <= days_apart(other, @today) }
  }
}

pub spec fn Rules.has_crossed_limits(self) -> Bool {
  @earliest is some(earliest) and @latest is some(latest) and precedes(latest, earliest)
}
