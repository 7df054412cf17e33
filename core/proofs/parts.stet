// A Form has the same codes as the list that it was made from, so both give the same count.
part of forms

pub proof fn forms_count_alike(shape: Shape, a: [Code], b: [Code], form_a: Form, form_b: Form) {
  require shape.is_whole(a.size), shape.is_whole(b.size)
  require shape.is_form_of(form_a, a), shape.is_form_of(form_b, b)
  claim form.plain_differences(form_a, form_b) == differences_in(a, b)

  parts_add_up(shape, a, b)
}

proof fn parts_add_up(shape: Shape, a: [Code], b: [Code]) {
  require shape.is_whole(a.size), shape.is_whole(b.size)
  decreases a.size + b.size

  spec hand = shape.hand
  spec width = shape.width()
  claim differences_in(a, b)
    == differences_in(shape.part(a, 0, hand), shape.part(b, 0, hand))
      + differences_in(shape.part(a, hand, 2 * hand), shape.part(b, hand, 2 * hand))
      + differences_in(shape.part(a, 2 * hand, width), shape.part(b, 2 * hand, width))

  if a.size + b.size > 0 {
    parts_add_up(shape, later(shape, a), later(shape, b))
    first_phase_of_part(shape, a, b, 0, hand)
    first_phase_of_part(shape, a, b, hand, 2 * hand)
    first_phase_of_part(shape, a, b, 2 * hand, width)
    stretches_add_up(a, b, 0, hand, 2 * hand)
    stretches_add_up(a, b, 0, 2 * hand, width)
    pieces_add_up(stretch(a, 0, width), stretch(b, 0, width), later(shape, a), later(shape, b))
  }
}

// These are empty for a sign that has ended.
spec fn later(shape: Shape, codes: [Code]) -> [Code] { codes[min(shape.width(), codes.size)..] }

spec fn stretch(codes: [Code], from: Int, to: Int) -> [Code] {
  if 0 <= from <= to <= codes.size { codes[from..to] } else { [] }
}

proof fn first_phase_of_part(shape: Shape, a: [Code], b: [Code], from: Int, to: Int) {
  require 0 <= from <= to <= shape.width(), shape.width() > 0
  require a.size == 0 or a.size >= shape.width(), b.size == 0 or b.size >= shape.width()
  claim differences_in(shape.part(a, from, to), shape.part(b, from, to))
    == differences_in(stretch(a, from, to), stretch(b, from, to))
      + differences_in(shape.part(later(shape, a), from, to), shape.part(later(shape, b), from, to))

  pieces_add_up(
    stretch(a, from, to),
    stretch(b, from, to),
    shape.part(later(shape, a), from, to),
    shape.part(later(shape, b), from, to),
  )
}

proof fn stretches_add_up(a: [Code], b: [Code], from: Int, middle: Int, to: Int) {
  require 0 <= from <= middle <= to, a.size == 0 or a.size >= to, b.size == 0 or b.size >= to
  claim differences_in(stretch(a, from, to), stretch(b, from, to))
    == differences_in(stretch(a, from, middle), stretch(b, from, middle))
      + differences_in(stretch(a, middle, to), stretch(b, middle, to))

  pieces_add_up(
    stretch(a, from, middle),
    stretch(b, from, middle),
    stretch(a, middle, to),
    stretch(b, middle, to),
  )
}

pub proof fn forms_mirror_alike(shape: Shape, codes: [Code]) {
  require shape.is_whole(codes.size)
  decreases codes.size

  spec hand = shape.hand
  spec width = shape.width()
  claim shape.part(shape.image(codes), 0, hand) == each_mirrored(shape.part(codes, hand, 2 * hand))
  claim shape.part(shape.image(codes), hand, 2 * hand) == each_mirrored(shape.part(codes, 0, hand))
  claim shape.part(shape.image(codes), 2 * hand, width)
    == each_mirrored(shape.part(codes, 2 * hand, width))

  if codes.size > 0 {
    image_by_phases(shape, codes)
    forms_mirror_alike(shape, codes[width..])
    prove shape.image(codes)[width..] == shape.image(codes[width..])
    prove shape.image(codes)[0..hand] == each_mirrored(codes[hand..2 * hand])
  }
}

pub proof fn parts_have_every_code(shape: Shape, codes: [Code], code: Code) {
  require shape.is_whole(codes.size)
  decreases codes.size

  spec hand = shape.hand
  spec width = shape.width()
  claim codes.has(code)
    == (shape.part(codes, 0, hand).has(code)
      or shape.part(codes, hand, 2 * hand).has(code)
      or shape.part(codes, 2 * hand, width).has(code))

  if codes.size > 0 { parts_have_every_code(shape, codes[width..], code) }
}

// So `form.distance` is the plain count of the table's two signs.
pub proof fn distance_is_plain(all: Forms, a: Int, b: Int, form_a: Form, form_b: Form) {
  require all.shape.is_form_of(form_a, all.at(a)), all.shape.is_form_of(form_b, all.at(b))
  claim form.distance(form_a, form_b).differences == all.differences(a, b)
  claim (form.distance(form_a, form_b).gaps == 0) == (all.is_recorded(a) and all.is_recorded(b))

  forms_mirror_alike(all.shape, all.at(b))
  forms_count_alike(all.shape, all.at(a), all.at(b), form_a, form_b)
  forms_count_alike(all.shape, all.at(a), all.shape.image(all.at(b)), form_a, form_b.mirror_image())
  parts_have_every_code(all.shape, all.at(a), form.unrecorded)
  parts_have_every_code(all.shape, all.at(b), form.unrecorded)
  form.an_unrecorded_code_always_leaves_a_gap(form_a, form_b)
}
