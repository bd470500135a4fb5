// How the page words its figures.

pub fn length(minutes: Int) -> Text {
  match (minutes / 60, minutes % 60) {
    (0, rest) => "{rest} min"
    (hours, 0) => "{hours} h"
    (hours, rest) => "{hours} h {rest} min"
  }
}

expect [0, 45, 60, 150].map(length) == ["0 min", "45 min", "1 h", "2 h 30 min"]
