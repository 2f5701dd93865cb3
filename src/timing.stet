// Times, which are in seconds, to a tenth.
import ./script { Line }

pub type Seconds = Decimal(1)
pub type Interval = Seconds where it > 0

pub fn read_seconds(edit line: Line) -> Interval {
  line.value("a time above zero, such as 3s or 1.5s", parse_seconds)
}

fn parse_seconds(word: Str) -> Interval? {
  number = try word.strip_suffix("s")

  // `read` would also take a sign or an exponent.
  if not number.bytes.all(byte => byte.is_digit() or byte == '.') { return none }
  seconds = try Seconds.read(number)
  if seconds > 0 { seconds } else { none }
}
