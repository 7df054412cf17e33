// Every sign's codes, end to end in one list.
//
// A sign's codes go phase by phase. Each phase has the right hand's, then the left's and then the
// face's. A code's index among its sign's is its *place*.
import parallel
import ./form { Code, Form }

// How many features a hand has, and the face.
pub data Shape { hand: Size, face: Size }

// The number of codes in a phase.
pub fn Shape.width(self) -> Size { 2 * @hand + @face }

pub fn Shape.form(self, codes: [Code]) -> Form {
  var right = List<Code>(), left = List<Code>(), face = List<Code>()
  @each_phase(codes, phase => {
    right.extend(phase[..@hand])
    left.extend(phase[@hand..2 * @hand])
    face.extend(phase[2 * @hand..])
  })

  Form { right, left, face }
}

// Replaces what's in `image` with the same sign, as made with the other hand dominant.
pub fn Shape.mirror(self, codes: [Code], edit image: List<Code>) {
  image.clear()
  @each_phase(codes, phase => {
    for code in phase[@hand..2 * @hand] { image.push(form.mirrored(code)) }
    for code in phase[..@hand] { image.push(form.mirrored(code)) }
    for code in phase[2 * @hand..] { image.push(form.mirrored(code)) }
  })
}

// Where a place's code is in the sign's mirror image.
pub fn Shape.mirrored_place(self, place: Size) -> Size {
  slot = place % @width()
  if slot < @hand { place + @hand } else if slot < 2 * @hand { place - @hand } else { place }
}

inline fn Shape.each_phase(self, codes: [Code], visit: fn([Code])) {
  if @width() == 0 { return }
  for phase in codes.chunks(@width()) { visit(phase) }
}

// `starts` has the number of phases before each sign, and then the total.
pub type Forms { pub readonly shape: Shape, width: u32, codes: List<Code>, starts: List<u32> }

const batch_size = 256

// Has `write` fill in each sign's codes, on all the cores. It fails as the first such sign does.
pub fn Forms.new<E>(
  shape: Shape,
  phase_counts: [Size],
  write: pure fn(Size, edit [Code]) fails E,
) -> Forms fails E {
  claim if succeeds { result.size() == phase_counts.size }

  var starts: List<u32> = [0]
  starts.reserve_exact(phase_counts.size)
  for at, count in phase_counts { starts.push(starts[at] + u32(count)) }

  width = shape.width()
  bounds = List.filled_by(phase_counts.size.ceil_div(batch_size) + 1, batch => {
    Int(starts[min(batch * batch_size, phase_counts.size)]) * width
  })

  var codes = List.filled(Int(starts[phase_counts.size]) * width, form.unrecorded)
  parallel.parts(edit codes, bounds, (batch, edit part) => {
    var at = 0
    for k, count in phase_counts.chunk_up_to(batch, batch_size) {
      write(batch * batch_size + k, edit part[at..at + count * width])
      at += count * width
    }
  })

  Forms { shape, width: u32(width), codes, starts }
}

pub fn Forms.size(self) -> Size { @starts.size - 1 }

pub fn Forms.phase_count(self, sign: Size) -> Size { @span(sign).count }

// Where a sign's phases are, among everyone's.
pub data Span { start: u32, count: u32 }

pub fn Forms.span(self, sign: Size) -> Span {
  Span { start: @starts[sign], count: @starts[sign + 1] - @starts[sign] }
}

pub fn Forms.codes_in(self, phases: Span) -> [Code] {
  @codes[Int(phases.start) * @width..][..Int(phases.count) * @width]
}

pub fn Forms.prefetch(self, phases: Span) { @codes.prefetch(Int(phases.start) * @width) }

pub fn Forms.codes_of(self, sign: Size) -> [Code] { @codes_in(@span(sign)) }

pub fn Forms.is_complete(self, sign: Size) -> Bool { not @codes_of(sign).has(form.unrecorded) }

// Whether two signs have a recorded difference, whichever hand is dominant.
pub fn Forms.differ(self, a: Size, b: Size) -> Bool {
  // A sign that has ended differs from whatever the other has recorded.
  (short, long) = if @phase_count(a) <= @phase_count(b) {
    (@codes_of(a), @codes_of(b))
  } else {
    (@codes_of(b), @codes_of(a))
  }

  if long[short.size..].any(code => code != form.unrecorded) { return true }
  differs_as_written(short, long) and @shape.differs_in_a_mirror(short, long)
}

inline fn differs_as_written(short: [Code], long: [Code]) -> Bool {
  for place, code in short {
    if form.is_difference(code, long[place]) { return true }
  }

  false
}

inline fn Shape.differs_in_a_mirror(self, short: [Code], long: [Code]) -> Bool {
  for place, code in short {
    if form.is_difference(form.mirrored(code), long[@mirrored_place(place)]) { return true }
  }

  false
}

// Returns a copy.
pub fn Forms.form(self, sign: Size) -> Form { @shape.form(@codes_of(sign)) }
