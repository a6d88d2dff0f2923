// Finds the body that a dot or a bar belongs to.
import ./dots { Line, own_line_of }
import ./doubt { best_of, doubt }
import ./handwriting { Shape }

// The body that a mark most plausibly belongs to.
pub fn host_of(shapes: [Shape], lines: [Line], mark: Shape) -> Int? {
  claim (result is none) == not shapes.any(shape => shape.kind == :body)
  claim if result is some(host) { 0 <= host < shapes.size and shapes[host].kind == :body }

  // One that's on a line stays on it, however well a body on another would score.
  spec own = own_line_of(mark, shapes, lines)
  claim if result is some(host) {
    every i, shape in shapes {
      if shape.kind == :body and own.has(i) { own.has(host) }
    }
  }

  // Apart from that, no body scores better.
  claim if result is some(host) {
    every i, shape in shapes {
      if shape.kind == :body and (own.has(i) or not own.has(host)) {
        doubt(mark, shapes[host]) <= doubt(mark, shape)
      }
    }
  }

  best_of(own_line_of(mark, shapes, lines), shapes, mark)
    else best_of(List.filled_by(shapes.size, i => i), shapes, mark)
}
