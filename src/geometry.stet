// Positions on the face of a rack. Left and right are always as seen from the front.

// The most bays that a drawing can divide a slot into.
pub const max_bays = 24

// The width of a rack's opening. Every count of bays divides it, so no width is ever rounded.
pub const full_width = 5_354_228_880

// A number that's written in a drawing: a slot, a depth in millimeters or a power in watts.
pub type Number = Int where 0 <= it <= 999_999_999

pub type Side = front | rear

pub type Offset = Int where 0 <= it <= full_width

// A part of a slot's width, from `left` up to but not including `right`.
pub data Span { left: Offset, right: Offset } where left < right

pub const whole_span = Span { left: 0, right: full_width }

pub spec fn Span.has(self, x: Int) -> Bool { @left <= x < @right }

// The bay at `index`, counted from the left, of a slot that's divided into `count` equal bays.
pub fn bay_span(index: Int, count: Int) -> Span {
  require 0 <= index < count <= max_bays

  width = full_width / count
  Span { left: index * width, right: (index + 1) * width }
}

// The same span as it looks from the other side of the rack.
pub fn Span.mirrored(self) -> Span {
  claim every x: Int { result.has(x) == @has(full_width - 1 - x) }

  Span { left: full_width - @right, right: full_width - @left }
}

// A width or an offset in lowest terms, such as "2/3".
pub fn fraction(offset: Int) -> Text {
  divisor = offset.gcd(full_width)
  "{offset / divisor}/{full_width / divisor}"
}

pub fn Span.describe(self) -> Text {
  if self == whole_span { return "full width" }
  width = fraction(@right - @left)
  if @left == 0 { return "left {width}" }
  if @right == full_width { return "right {width}" }
  if self == @mirrored() { return "middle {width}" }
  "{width} wide, {fraction(@left)} from the left"
}

// A rectangle that includes both its bottom slot and its top slot.
pub data Area { bottom: Number, top: Number, span: Span } where bottom <= top

pub spec fn Area.has(self, slot: Int, x: Int) -> Bool { @bottom <= slot <= @top and @span.has(x) }

pub fn Area.height(self) -> Int { @top - @bottom + 1 }

pub fn Area.width(self) -> Int { @span.right - @span.left }

// A key that sorts areas from the top down, and then from left to right.
pub fn Area.reading_order(self) -> (Int, Int) { (-@top, @span.left) }

// The part that both areas cover. Areas that only touch have none.
pub fn Area.overlap(self, other: Area) -> Area? {
  claim every slot: Int, x: Int {
    (result is some(both) and both.has(slot, x)) == (@has(slot, x) and other.has(slot, x))
  }

  bottom = max(@bottom, other.bottom)
  top = min(@top, other.top)
  left = max(@span.left, other.span.left)
  right = min(@span.right, other.span.right)
  if bottom > top or left >= right { return none }
  Area { bottom, top, span: Span { left, right } }
}

pub fn Area.overlaps(self, other: Area) -> Bool { @overlap(other) is not none }

pub fn Area.contains(self, other: Area) -> Bool { @overlap(other) == other }

// The rectangle that two areas make up, if they meet along a whole edge of both.
pub fn Area.joined(self, other: Area) -> Area? {
  claim if result is some(both) {
    every slot: Int, x: Int { both.has(slot, x) == (@has(slot, x) or other.has(slot, x)) }
  }

  is_stacked = @span == other.span and (@top + 1 == other.bottom or other.top + 1 == @bottom)
  is_beside = (@bottom, @top) == (other.bottom, other.top)
    and (@span.right == other.span.left or other.span.right == @span.left)
  if not (is_stacked or is_beside) { return none }
  span = Span { left: min(@span.left, other.span.left), right: max(@span.right, other.span.right) }
  Area { bottom: min(@bottom, other.bottom), top: max(@top, other.top), span }
}

pub spec fn covers(areas: [Area], slot: Int, x: Int) -> Bool {
  any area in areas { area.has(slot, x) }
}

// The parts of `spans` that are outside `cut`.
fn without(spans: [Span], cut: Span) -> List<Span> {
  claim every x: Int {
    result.count(span => span.has(x))
      == if cut.has(x) { 0 } else { spans.count(span => span.has(x)) }
  }

  var kept = List<Span>()
  for span in spans {
    if span.left < cut.left {
      kept.push(Span { left: span.left, right: min(span.right, cut.left) })
    }

    if cut.right < span.right {
      kept.push(Span { left: max(span.left, cut.right), right: span.right })
    }
  }

  kept
}

// The parts of `within` that aren't closed in one slot, from left to right.
pub fn openings(within: Span, closed: [Area], slot: Number) -> List<Span> {
  claim every x: Int {
    result.count(span => span.has(x)) == Int(within.has(x) and not covers(closed, slot, x))
  }

  var open: List<Span> = [within]
  for area in closed {
    if area.bottom <= slot <= area.top { open = without(open, area.span) }
  }

  open
}

// Whether the areas leave no point of this one uncovered, between them.
pub fn Area.is_covered_by(self, areas: [Area]) -> Bool {
  claim result == every slot: Int, x: Int {
    if @has(slot, x) { covers(areas, slot, x) }
  }

  for slot in @bottom..@top + 1 {
    if openings(@span, areas, slot).first() is some(opening) {
      prove @has(slot, opening.left) and not covers(areas, slot, opening.left)
      return false
    }
  }

  true
}

// The rectangle that the bays make up, if they do. They come a line at a time, each next to the
// last, as they're read from a drawing.
pub fn outline(bays: [Area]) -> Area? {
  // It leaves out no bay, and takes in no gap between them.
  claim if result is some(area) {
    every slot: Int, x: Int { area.has(slot, x) == covers(bays, slot, x) }
  }

  var line = try bays.first()
  var earlier_lines: Area? = none
  for at in 1..bays.size {
    invariant every slot: Int, x: Int {
      covers(bays[..at], slot, x)
        == (line.has(slot, x) or (earlier_lines is some(area) and area.has(slot, x)))
    }

    if bays[at].bottom == line.bottom {
      line = try line.joined(bays[at])
    } else {
      earlier_lines = if earlier_lines is some(area) { try area.joined(line) } else { line }
      line = bays[at]
    }
  }

  if earlier_lines is some(area) { area.joined(line) } else { line }
}

pub fn Area.describe_slots(self) -> Text {
  if @bottom == @top { "U{@bottom}" } else { "U{@bottom}-{@top}" }
}

// Such as "U3-4", or "U3 (left 1/2)".
pub fn Area.describe(self) -> Text {
  if @span == whole_span { @describe_slots() } else { "{@describe_slots()} ({@span.describe()})" }
}
