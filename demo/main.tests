import system { FakeEnv, FakeLog, FakeStdout }

fn run(events: Str) -> (u8, Text) {
  var stdout = FakeStdout.new()
  env = FakeEnv { arguments: events.words().map(word => Text(word)) }
  code = with Console = edit stdout, Env = env, Log = FakeLog.new() { main() }
  (code, stdout.out.utf8_lossy())
}

test "a dead end is refused, and a stay is previewed" {
  (code, output) = run("2027-07-17 2027-07-09 hover:2027-07-16")
  expect code == 0
  expect output == """
    Refused: no allowed range starts on this day.
    Arriving on 2027-07-09.
    July 2027
      mo   tu   we   th   fr   sa   su
                      1    2*   3*   4
       5*   6    7    8  [ 9] (10) (11)
     (12) (13) (14) (15)>(16)  17*  18
      19* =20= =21= =22= =23= =24   25
      26   27   28   29   30   31
    * available  > focused  ( ) previewed  [ ] chosen  = booked night

    """
}

test "a stay is booked by keys" {
  (_, output) = run("enter down enter")
  expect output.contains("Staying 2027-07-02 to 2027-07-09, for 7 nights.")
}

test "a stay may end as a booking begins, or begin as it ends, on the season's terms" {
  (_, output) = run("2027-07-16 2027-07-19 2027-07-19 2027-07-26 2027-07-24 2027-07-30 2027-07-31")
  expect output.starts_with("""
    Arriving on 2027-07-16.
    Staying 2027-07-16 to 2027-07-19, for 3 nights.
    Refused: the night of 2027-07-19 is booked.
    Refused: a range can't start on this weekday.
    Arriving on 2027-07-24.
    Refused: a stay has to be at least 7 nights long.
    Staying 2027-07-24 to 2027-07-31, for 7 nights.
    """)
}

test "a changeover is drawn half booked" {
  expect run("").1.contains("  19= =20= =21= =22= =23= =24*  25")
}

test "an unknown event is an error" { expect run(each("sideways", "hover:2027-02-30")) == (1, "") }
