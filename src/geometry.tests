test "bays fill a slot exactly, and mirror onto each other" {
  count = each(1..max_bays + 1)
  expect bay_span(0, count).left == 0 and bay_span(count - 1, count).right == full_width
  for index in 0..count {
    expect bay_span(index, count).mirrored() == bay_span(count - 1 - index, count)
    if index > 0 {
      expect bay_span(index - 1, count).right == bay_span(index, count).left
    }
  }
}

test "a span is described in fractions of the width" {
  expect bay_span(0, 1).describe() == "full width"
  expect bay_span(0, 2).describe() == "left 1/2"
  expect bay_span(23, 24).describe() == "right 1/24"
  expect bay_span(1, 3).describe() == "middle 1/3"
  expect bay_span(2, 4).describe() == "1/4 wide, 1/2 from the left"
}

test "areas overlap only if they share more than an edge" {
  left_half = Area { bottom: 1, top: 2, span: bay_span(0, 2) }
  expect not left_half.overlaps(Area { bottom: 1, top: 2, span: bay_span(1, 2) })
  expect not left_half.overlaps(Area { bottom: 3, top: 3, span: whole_span })

  both = left_half.overlap(Area { bottom: 2, top: 5, span: bay_span(1, 3) })
  expect both?.describe() == "U2 (1/6 wide, 1/3 from the left)"
}

test "several areas may cover one between them, if they leave no gap" {
  face = Area { bottom: 1, top: 2, span: bay_span(0, 2) }
  low = Area { bottom: 1, top: 1, span: whole_span }
  (first, second) = (
    Area { bottom: 2, top: 2, span: bay_span(0, 3) },
    Area { bottom: 2, top: 3, span: bay_span(1, 3) },
  )
  expect face.is_covered_by([second, low, first])
  expect not face.is_covered_by([second, low]) and not face.is_covered_by([first, second])
  expect not face.is_covered_by([low, first]) and not face.is_covered_by([])
}

test "two areas are joined only if they make a rectangle" {
  low = Area { bottom: 1, top: 1, span: bay_span(0, 2) }
  joined = low.joined(Area { bottom: 2, top: 4, span: bay_span(0, 2) }) else panic("they do")
  expect joined.describe() == "U1-4 (left 1/2)"
  expect joined.contains(low) and not low.contains(joined)
  expect low.joined(Area { bottom: 1, top: 1, span: bay_span(1, 2) })?.describe() == "U1"
  expect low.joined(Area { bottom: 3, top: 4, span: bay_span(1, 2) }) is none
}

test "of all the shapes in three slots of three bays, just the rectangles have an outline" {
  (is_downward, is_from_behind) = (each(false, true), each(false, true))
  for shape in 1..512 {
    var bays = List<Area>()
    for n in 0..9 {
      slot = if is_downward { 2 - n / 3 } else { n / 3 }
      span = bay_span(if is_from_behind { 2 - n % 3 } else { n % 3 }, 3)
      if ((shape >> n) & 1) == 1 { bays.push(Area { bottom: slot, top: slot, span }) }
    }

    (slots, lefts) = (bays.map(bay => bay.top).sorted(), bays.map(bay => bay.span.left).sorted())
    height = slots[bays.size - 1] - slots[0] + 1
    width = (lefts[bays.size - 1] - lefts[0]) / (full_width / 3) + 1
    expect (outline(bays) is not none) == (bays.size == width * height)
  }
}
