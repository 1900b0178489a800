// A value that changes on some days. Days are given by their numbers.
import time { DayNumber }

// The value holds from this day until the next change.
data Change<T: Owned> { from: DayNumber, value: T }

pub type Timeline<T: Owned> { at_first: T, changes: List<Change<T>> }
  claim every later, change in @changes {
    every earlier in 0..later { @changes[earlier].from < change.from }
  }

pub fn Timeline.new(take always: T) -> Timeline<T> {
  claim every day: DayNumber { identical(result.on(day), old always) }

  Timeline { at_first: always, changes: [] }
}

pub fn Timeline.on(self, day: Int) -> read T {
  count = @changes_through(day)
  if count == 0 { @at_first } else { @changes[count - 1].value }
}

// Gives these days a new value, and leaves the others as they were.
pub fn Timeline.set<T: Owned + Copy>(edit self, first: DayNumber, last: DayNumber, take value: T) {
  require first <= last

  claim every day: DayNumber {
    if first <= day <= last {
      identical(@on(day), old value)
    } else {
      identical(@on(day), (old self).on(day))
    }
  }

  afterward = copy @on(last + 1)
  at = @changes_through(first - 1)
  @changes.remove_range(at, @changes_through(last + 1))
  if DayNumber.of(last + 1) is some(from) { @changes.insert(at, Change { from, value: afterward }) }
  @changes.insert(at, Change { from: first, value })
}

// Whether the value has no change between these days.
pub fn Timeline.is_steady(self, first: Int, last: Int) -> Bool {
  @changes_through(first) == @changes_through(last)
}

// Returns the days on which the value may differ from that of the day before.
pub fn Timeline.change_days(self) -> List<DayNumber> { @changes.map(change => change.from) }

// Counts the changes on this day or before it.
fn Timeline.changes_through(self, day: Int) -> Int {
  claim 0 <= result <= @changes.size
  claim every at, change in @changes { (at < result) == (change.from <= day) }

  @changes.partition_point(change => change.from <= day)
}

// If the value changes between two days, there's a last time that it does.
pub proof fn Timeline.has_latest_change(self, first: Int) {
  claim every last: DayNumber {
    if first <= last and not @is_steady(first, last) {
      any change in @change_days() { first < change <= last and @is_steady(change, last) }
    }
  }
}
