import time { Date }
import ../rules { Rules }

pub fn date(text: Str) -> Date { Date.parse(text) else panic("that's a date") }

// July 2027 begins on a Thursday, so its Saturdays are the 3rd, 10th, 17th, 24th and 31st.
pub fn july(day: Int) -> Date { Date.of(2027, 7, day) else panic("July has that day") }

// Allows any range from July 1 on.
pub fn rental() -> Rules { Rules { today: july(1), period: :future } }
