const path = Span { from: 100, to: 200 }

fn span(from: Int, to: Int) -> Span { Span { from, to } }

test "overlapping shelter is counted once" {
  expect dry_length(path, [span(110, 150), span(130, 170)]) == 60
  expect dry_length(path, [span(110, 150), span(110, 150), span(120, 125)]) == 40
}

test "shelter beyond the path isn't counted" {
  expect dry_stretches(path, [span(190, 400), span(-50, 105)]) == [span(100, 105), span(190, 200)]
  expect dry_length(path, [span(0, 100), span(200, 300)]) == 0
}

test "shelters that touch make one stretch, and a centimeter between them makes two" {
  expect dry_stretches(path, [span(120, 130), span(110, 120)]) == [span(110, 130)]
  expect dry_stretches(path, [span(121, 130), span(110, 120)]) == [span(110, 120), span(121, 130)]
}

test "with no shelter nothing is dry" {
  expect dry_stretches(path, []).is_empty()
  expect dry_stretches(path, [span(150, 150)]).is_empty()
}

test "one shelter keeps dry just what it overlaps" (from: u8, length: u8) {
  shelter = span(from, Int(from) + length)
  expect dry_length(path, [shelter]) == shelter.overlap(path)
}
