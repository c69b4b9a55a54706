// Draws a picture from a growing share of its pixels, as a preview renderer would, and then plans
// the rest of a sweep that was interrupted.
import coarse { Item }

const width = 24
const height = 12

// A character is about twice as tall as it's wide.
fn position_of(pixel: Int) -> List<F64> { [F64(pixel % width), 2.0 * F64(pixel / width)] }

// Stands in for the slow work of rendering one pixel.
fn render(pixel: Int) -> Char {
  position = position_of(pixel)
  radius = (position[0] - 11.5).hypot(position[1] - 11.0)
  if radius < 5.0 { '#' } else if radius < 10.0 { 'o' } else { '.' }
}

fn preview() {
  picks = coarse.order(List.filled_by(width * height, at => Item { position: position_of(at) }))
  var canvas = List.filled(width * height, Char(' '))
  for number, round in coarse.rounds(picks, 96) {
    for pixel in round.indexes { canvas[pixel] = render(pixel) }

    Console.print("After round {number + 1}, the worst gap is {round.worst_distance.to_fixed(1)}:")
    for row in canvas.chunks(width) {
      var line = ""
      for pixel in row { line.push_char(pixel) }
      Console.print("  |{line}|")
    }
  }
}

fn sweep() {
  rates = [0.0001, 0.0003, 0.001, 0.003, 0.01, 0.03, 0.1, 0.3, 1.0]
  picks = coarse.order_by_key(rates.map(rate => rate.log10()), finished: [0, 1])
  for round in coarse.rounds(picks, 3) {
    gap = round.worst_distance.to_fixed(2)
    Console.print("Try {round.indexes.map(at => rates[at])}, which leaves a gap of {gap} decades.")
  }
}

fn main() {
  preview()
  Console.print("")
  sweep()
}
