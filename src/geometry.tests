test "a cloth that shrank by a fifth is stretched back in proportion" {
  shrinkage = Shrinkage { woven_mm: 100_000, finished_mm: 80_000 }
  expect [0, 3, 40_000, 80_000].map(at => shrinkage.as_woven(at)) == [0, 3, 50_000, 100_000]
}

test "the start of a roll that's wound backward was woven last" {
  piece = Piece { span: Span { start: 100, end: 200 }, winding: :backward }
  expect piece.on_cloth(Span { start: 0, end: 10 }) == Span { start: 190, end: 200 }
  expect piece.on_roll(Span { start: 90, end: 105 }) == Span { start: 95, end: 100 }
  expect piece.on_roll(Span { start: 90, end: 100 }) is none
}

type Small = Int where 0 <= it < 24
type Step = reverse_it | keep_head(Small) | keep_tail(Small)

// The model is a tape with each millimeter's number printed on it, which is really cut and turned.
test "a roll agrees with a numbered tape" (steps: List<Step>, a: Small, b: Small) {
  var piece = Piece { span: Span { start: 0, end: 24 }, winding: :forward }
  var tape = List.filled_by(24, mm => mm)
  fault = Span { start: min(a, b), end: max(a, b) + 1 }
  for step in steps {
    match step {
      :reverse_it => {
        piece = piece.wound(if piece.winding is :forward { :backward } else { :forward })
        tape.reverse()
      }
      :keep_head(at) => if 0 < at < tape.size {
        piece = piece.cut(at).0
        tape.truncate(at)
      }
      :keep_tail(at) => if 0 < at < tape.size {
        piece = piece.cut(at).1
        tape.remove_range(0, at)
      }
    }

    expect piece.length() == tape.size
    seen = piece.on_roll(fault)
    for mm, number in tape {
      expect piece.on_cloth(Span { start: mm, end: mm + 1 }).start == number
      is_faulty = fault.start <= number < fault.end
      expect (seen is some(span) and span.start <= mm < span.end) == is_faulty
    }
  }
}
