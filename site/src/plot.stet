// Where things go on the chart. Places are percentages of its width and height, so it fits any box.
import ./rules/pacing { Point }

// The chart always spans this much trust, so that a small shift doesn't look like a crisis.
const least_top = 4

pub data Scale { words: Int, lowest: Int, highest: Int }

// A scale that holds zero and every point, with a step to spare above and below.
pub fn Scale.around(points: [Point]) -> Scale {
  claim every point in points {
    point.words <= result.words and result.lowest < point.trust < result.highest
  }

  claim result.words > 0 and result.lowest < 0 < result.highest

  var scale = Scale { words: 1, lowest: -1, highest: least_top }
  for point in points {
    scale.words = max(scale.words, point.words)
    scale.lowest = min(scale.lowest, point.trust - 1)
    scale.highest = max(scale.highest, point.trust + 1)
  }

  scale
}

pub fn Scale.x(self, words: Int) -> F64 { share(words, @words) }

pub fn Scale.y(self, trust: Int) -> F64 { share(@highest - trust, @highest - @lowest) }

fn share(part: Int, whole: Int) -> F64 { (F64(part) * 10_000.0 / F64(whole)).round() / 100.0 }

// An SVG path through the points. It's level at each one, so it never overshoots a real value.
pub fn Scale.curve(self, points: [Point]) -> Text {
  var path = ""
  for at, point in points {
    (x, y) = (@x(point.words), @y(point.trust))
    if at == 0 {
      path.add("M {x},{y}")
    } else {
      previous = points[at - 1]
      middle = share(previous.words + point.words, 2 * @words)
      path.add(" C {middle},{@y(previous.trust)} {middle},{y} {x},{y}")
    }
  }

  path
}

pub fn Scale.word_ticks(self) -> List<Int> { ticks(0, @words, most_steps: 6) }

pub fn Scale.trust_ticks(self) -> List<Int> { ticks(@lowest, @highest, most_steps: 5) }

// The round numbers from `low` to `high`, in steps of 1, 2 or 5 times a power of ten.
fn ticks(low: Int, high: Int, most_steps: Int) -> List<Int> {
  var power = 1
  loop {
    for step in [power, 2 * power, 5 * power] {
      if step * most_steps < high - low { continue }
      first = low.ceil_div(step)
      return List.filled_by(high.floor_div(step) - first + 1, n => (first + n) * step)
    }

    power *= 10
  }
}

expect ticks(0, 53_500, most_steps: 6) == [0, 10_000, 20_000, 30_000, 40_000, 50_000]
expect ticks(-4, 14, most_steps: 5) == [0, 5, 10]
expect ticks(-3, 4, most_steps: 5) == [-2, 0, 2, 4]
