// Every sign's codes, end to end in one list.
//
// A sign's codes go phase by phase. Each phase has the right hand's, then the left's and then the
// face's. A code's index among its sign's is its *place*.
part proofs/counting, proofs/gaps, proofs/mirroring, proofs/table

import ./form { Code, Tally, differ_at, differences_in, each_mirrored, gaps_in }

// How many features a hand has, and the face.
pub data Shape { hand: FeatureCount, face: FeatureCount }

// A list can't hold more than this.
pub type FeatureCount = Int where 0 <= it <= 1 << 48

// The number of codes in a phase.
pub fn Shape.width(self) -> Size { 2 * @hand + @face }

// Features are numbered with the hands' first, and then the face's. Both hands share a number.
pub fn Shape.feature_count(self) -> Size { @hand + @face }

pub fn Shape.feature_at(self, place: Size) -> Size {
  claim result == @feature_of(place)

  slot = place % @width()
  if slot < @hand { slot } else { slot - @hand }
}

// The parts of the body, in the order that a phase has them.
pub table Part | label: Str {
  right_hand   | "right hand"
  left_hand    | "left hand"
  face         | "face"
}

pub fn Shape.part_at(self, place: Size) -> Part {
  claim result == @part_of(place)

  @part_in(place % @width())
}

// A *slot* is a code's index in its phase.
pub fn Shape.part_in(self, slot: Size) -> Part {
  if slot < @hand { :right_hand } else if slot < 2 * @hand { :left_hand } else { :face }
}

// Replaces what's in `image` with the same sign, as made with the other hand dominant.
pub fn Shape.mirror(self, codes: [Code], edit image: List<Code>) {
  proved require @is_whole(codes.size)
  claim image == @image(codes)

  image.clear()
  var rest = codes
  while not rest.is_empty() and @width() > 0 {
    invariant @is_whole(rest.size) and image + @image(rest) == @image(codes)

    proof image_by_phases(self, rest)
    add_mirrored(edit image, rest[@hand..2 * @hand])
    add_mirrored(edit image, rest[..@hand])
    add_mirrored(edit image, rest[2 * @hand..@width()])
    rest = rest[@width()..]
  }
}

inline fn add_mirrored(edit image: List<Code>, codes: [Code]) {
  claim image == old image + each_mirrored(codes)

  for code in codes { image.push(form.mirrored(code)) }
}

// Compares two signs whichever way round brings them closer, and returns whether that was with b
// mirrored. It leaves b's mirror image in `image`.
pub fn Shape.align(self, a: [Code], b: [Code], edit image: List<Code>) -> (Tally, Bool) {
  proved require @is_whole(b.size)
  claim image == @image(b)
  claim result.0.differences == @differences(a, b) and result.0.gaps == @gaps(a, b)
  claim result.0.differences == differences_in(a, if result.1 { image } else { b })

  image.reserve(b.size)
  @mirror(b, edit image)
  (straight, swapped) = (form.tally(a, b), form.tally(a, image))
  if swapped.is_closer_than(straight) { (swapped, true) } else { (straight, false) }
}

// Where a place's code is in the sign's mirror image.
pub fn Shape.mirrored_place(self, place: Size) -> Size {
  claim result == @opposite(place)

  slot = place % @width()
  if slot < @hand { place + @hand } else if slot < 2 * @hand { place - @hand } else { place }
}

// Whether this many codes make a whole number of phases.
pub spec fn Shape.is_whole(self, size: Int) -> Bool {
  opaque

  size == 0 or (size > 0 and @width() > 0 and size % @width() == 0)
}

pub spec fn Shape.feature_of(self, place: Int) -> Int {
  opaque

  claim result >= 0

  if place < 0 or @width() == 0 { return 0 }
  slot = place % @width()
  if slot < @hand { slot } else { slot - @hand }
}

pub spec fn Shape.part_of(self, place: Int) -> Part {
  opaque

  claim (result is :face) == (@feature_of(place) >= @hand)

  slot = if place < 0 or @width() == 0 { 0 } else { place % @width() }
  if slot < @hand { :right_hand } else if slot < 2 * @hand { :left_hand } else { :face }
}

pub spec fn opposite_part(part: Part) -> Part {
  match part {
    :right_hand => :left_hand
    :left_hand => :right_hand
    :face => :face
  }
}

// The same feature of the other hand. A feature of the face is its own opposite.
pub spec fn Shape.opposite(self, place: Int) -> Int {
  opaque

  if place < 0 or @width() == 0 { return place }
  slot = place % @width()
  if slot < @hand { place + @hand } else if slot < 2 * @hand { place - @hand } else { place }
}

// A sign's mirror image.
pub spec fn Shape.image(self, codes: [Code]) -> [Code] {
  opaque

  claim result.size == codes.size

  range_list(0, codes.size).map(place => form.mirrored(codes.get(@opposite(place)) else form.ended))
}

// The plain count of two signs' differences, with whichever dominant hand leaves the fewest.
pub spec fn Shape.differences(self, a: [Code], b: [Code]) -> Int {
  min(differences_in(a, b), differences_in(a, @image(b)))
}

// And of their gaps that way round. If both ways have as many differences, it's the fewer gaps.
pub spec fn Shape.gaps(self, a: [Code], b: [Code]) -> Int {
  image = @image(b)
  if differences_in(a, b) < differences_in(a, image) { return gaps_in(a, b) }
  if differences_in(a, image) < differences_in(a, b) { return gaps_in(a, image) }
  min(gaps_in(a, b), gaps_in(a, image))
}

// `starts` has the number of phases before each sign, and then the total.
pub type Forms { pub readonly shape: Shape, width: u32, codes: List<Code>, starts: List<u32> }
  claim @width == @shape.width() and @starts.size > 0
  claim is_table(@width, @codes, @starts)

// Returns an empty table, with room for this many phases.
pub fn Forms.new(shape: Shape, phase_count: Size = 0) -> Forms {
  claim result.shape == shape and result.size() == 0

  var codes = List<Code>()
  codes.reserve_exact(phase_count * shape.width())
  Forms { shape, width: u32(shape.width()), codes, starts: [0] }
}

pub fn Forms.add(edit self, phase_count: Size, codes: [Code]) {
  proved require codes.size == phase_count * @shape.width() and not codes.has(form.ended)
  spec before = old self
  claim @shape == before.shape and @size() == before.size() + 1
  claim @at(before.size()) == codes and @phases(before.size()) == phase_count
  claim every sign in 0..before.size() { @has_sign(sign, before, sign) }

  end = @starts[@size()] + u32(phase_count)
  proof one_row_more(@width, @codes, @starts, codes, end)
  @starts.push(end)
  @codes.extend(codes)
  proof all_signs_are_rows(before)
  proof all_signs_are_rows(self)
}

pub fn Forms.append(edit self, more: Forms) {
  proved require more.shape == @shape
  spec before = old self
  claim @shape == before.shape and @size() == before.size() + more.size()
  claim every sign in 0..before.size() { @has_sign(sign, before, sign) }
  claim every sign in before.size()..@size() { @has_sign(sign, more, sign - before.size()) }

  offset = @starts[@size()]
  for at in 1..more.starts.size { @starts.push(offset + more.starts[at]) }

  @codes.extend(more.codes)
  proof tables_join(before, more, @starts)
  proof all_signs_are_rows(before)
  proof all_signs_are_rows(more)
  proof all_signs_are_rows(self)
}

pub fn Forms.size(self) -> Size { @starts.size - 1 }

pub fn Forms.phase_count(self, sign: Size) -> Size {
  claim sign < @size() and result == @phases(sign)

  @span(sign).count
}

// Where a sign's phases are, among everyone's.
pub data Span { start: u32, count: u32 }

pub fn Forms.span(self, sign: Size) -> Span {
  claim @is_span_of(result, sign)

  Span { start: @starts[sign], count: @starts[sign + 1] - @starts[sign] }
}

pub fn Forms.codes_in(self, phases: Span) -> [Code] {
  claim result == @in_span(phases.start, phases.count)

  @codes[Int(phases.start) * @width..][..Int(phases.count) * @width]
}

pub fn Forms.prefetch(self, phases: Span) { @codes.prefetch(Int(phases.start) * @width) }

pub fn Forms.codes_of(self, sign: Size) -> [Code] {
  claim sign < @size() and result == @at(sign)

  @codes_in(@span(sign))
}

pub fn Forms.is_complete(self, sign: Size) -> Bool {
  claim result == @is_recorded(sign)

  not @codes_of(sign).has(form.unrecorded)
}

// Whether two signs have a recorded difference, whichever hand is dominant.
pub fn Forms.differ(self, a: Size, b: Size) -> Bool {
  claim result == (@differences(a, b) > 0)

  // A sign that has ended differs from whatever the other has recorded.
  (short, long) = if @phase_count(a) <= @phase_count(b) {
    (@codes_of(a), @codes_of(b))
  } else {
    (@codes_of(b), @codes_of(a))
  }

  proof {
    sign_is_sound(self, a)
    sign_is_sound(self, b)
    scaling_keeps_order(@phases(a), @phases(b), @shape.width())
    signs_can_trade_places(@shape, short, long)
    either_can_be_mirrored(@shape, short, long)
    differences_past_the_end(@shape.image(short), long)
  }

  if long[short.size..].any(code => code != form.unrecorded) { return true }
  differs_as_written(short, long) and @shape.differs_in_a_mirror(short, long)
}

inline fn differs_as_written(short: [Code], long: [Code]) -> Bool {
  require short.size <= long.size
  claim result == any place in 0..short.size { differ_at(short, long, place) }

  for place, code in short {
    if form.is_difference(code, long[place]) { return true }
  }

  false
}

inline fn Shape.differs_in_a_mirror(self, short: [Code], long: [Code]) -> Bool {
  proved require @is_whole(short.size), short.size <= long.size
  claim result == any place in 0..short.size { differ_at(@image(short), long, place) }

  for place, code in short {
    proof image_at(self, short, place)
    differs = form.is_difference(form.mirrored(code), long[@mirrored_place(place)])
    if differs { return true }
  }

  prove every place in 0..short.size { not differ_at(@image(short), long, place) } by {
    image_at(self, short, place)
  }

  false
}

// The words that claims use for the table's signs.

// A sign's codes.
pub spec fn Forms.at(self, sign: Int) -> [Code] {
  opaque

  claim @shape.is_whole(result.size)

  if 0 <= sign < @size() { @in_span(@starts[sign], @phases(sign)) } else { [] }
}

pub spec fn Forms.phases(self, sign: Int) -> Int {
  opaque

  claim result >= 0

  if 0 <= sign < @size() { max(Int(@starts[sign + 1]) - @starts[sign], 0) } else { 0 }
}

pub spec fn Forms.has_sign(self, sign: Int, other: Forms, its: Int) -> Bool {
  @at(sign) == other.at(its) and @phases(sign) == other.phases(its)
}

pub spec fn Forms.is_recorded(self, sign: Int) -> Bool { not @at(sign).has(form.unrecorded) }

pub spec fn Forms.differences(self, a: Int, b: Int) -> Int { @shape.differences(@at(a), @at(b)) }

pub spec fn Forms.gaps(self, a: Int, b: Int) -> Int { @shape.gaps(@at(a), @at(b)) }

// A sign's codes as they're written, or its mirror image's.
pub spec fn Forms.seen(self, sign: Int, is_mirrored: Bool) -> [Code] {
  if is_mirrored { @shape.image(@at(sign)) } else { @at(sign) }
}

pub spec fn Forms.differ_once(self, a: Int, b: Int, is_mirrored: Bool) -> Bool {
  differences_in(@at(a), @seen(b, is_mirrored)) == 1
}

pub spec fn Forms.is_span_of(self, span: Span, sign: Int) -> Bool {
  0 <= sign < @size()
    and span.count == @phases(sign)
    and @in_span(span.start, span.count) == @at(sign)
}

pub spec fn Forms.in_span(self, start: Int, count: Int) -> [Code] {
  opaque

  claim @shape.is_whole(result.size)

  proof whole_phases(@shape, max(count, 0))
  proof whole_phases(@shape, 0)

  (from, size) = (start * @width, count * @width)
  if 0 <= from and 0 <= count and from + size <= @codes.size { @codes[from..][..size] } else { [] }
}
