// The words and numbers that several printouts share. People count cues, cards and sheets from 1.
import ./palette { Palette }
import ./sheets { Sheet }
import ./timing { Seconds }

// As in 1:05, or 1:05.5.
pub fn clock(time: Seconds) -> Text {
  (whole, tenths) = (time.units / 10, time.units % 10)
  text = "{whole / 60}:{(whole % 60).zero_pad(2)}"
  if tenths == 0 { text } else { "{text}.{tenths}" }
}

pub fn seconds(length: Seconds) -> Text { "{length.text().without_trailing_zeros()}s" }

pub fn sheet_name(sheet: Sheet, colors: Palette) -> Text {
  back: Text = if sheet.back is some(color) { colors.inks[color].name } else { "-" }
  "{colors.inks[sheet.front].name}/{back}"
}

// Shortens runs that count up or down, as in "1-3, 7, 12-10". No number may appear twice.
pub fn number_runs(numbers: [Int]) -> Text {
  var runs = List<Text>(), start = 0
  for i, number in numbers {
    if numbers.get(i + 1) is some(next) and (next - number).abs() == 1 { continue }
    runs.push(if start == i { "{number}" } else { "{numbers[start]}-{number}" })
    start = i + 1
  }

  runs.join(", ")
}

expect clock(65) == "1:05" and clock(0.5) == "0:00.5"
expect seconds(10) == "10s" and seconds(1.5) == "1.5s"
expect number_runs([1, 2, 3, 7, 12, 11, 10]) == "1-3, 7, 12-10"
