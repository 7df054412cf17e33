// Turns every sign into numbers, on all the cores.
part of signpairs

// The pass over the batches returns its failures, since a proof can't follow one that fails.
type Batch = encoded(Forms) | refused(SignError)

// It fails as the first bad sign does.
fn encode_signs(scheme: Scheme, signs: [Sign]) -> Forms fails SignError {
  claim succeeds == every sign in signs { is_acceptable(scheme, sign) }
  claim if succeeds { is_table_of(result, scheme, signs) }

  batches = parallel.filled_by(signs.size.ceil_div(batch_size), batch => {
    encode_batch(scheme, signs, batch * batch_size, min((batch + 1) * batch_size, signs.size))
  })

  var all = Forms.new(coding.shape(scheme), signs.sum(sign => sign.phases.size))
  for at, batch in batches {
    invariant all.size() == min(at * batch_size, signs.size)
      and is_table_from(all, scheme, signs, 0)
    invariant every i in 0..all.size() { is_acceptable(scheme, signs[i]) }

    match batch {
      :encoded(more) => all.append(more)
      :refused(error) => fail error
    }
  }

  all
}

fn encode_batch(scheme: Scheme, signs: [Sign], start: Size, end: Size) -> Batch {
  require start <= end <= signs.size
  claim (result is :encoded(_)) == every i in start..end { is_acceptable(scheme, signs[i]) }
  claim if result is :encoded(batch) {
    batch.size() == end - start and is_table_from(batch, scheme, signs, start)
  }

  var batch = Forms.new(coding.shape(scheme), signs[start..end].sum(sign => sign.phases.size))
  for position in start..end {
    invariant batch.size() == position - start and is_table_from(batch, scheme, signs, start)

    codes = encode_sign(scheme, signs[position], position) catch error { return :refused(error) }
    batch.add(signs[position].phases.size, codes)
  }

  :encoded(batch)
}

fn encode_sign(scheme: Scheme, sign: Sign, position: Size) -> List<Code> fails SignError {
  claim succeeds == is_acceptable(scheme, sign)
  claim if succeeds { scheme.is_encoding(sign.phases, result) }

  entry = sign.entry[..]

  // Signs without a name would all be taken for variants of each other.
  if naming.is_blank(entry) { fail SignError { position, entry, problem: :blank_entry } }
  if sign.phases.is_empty() { fail SignError { position, entry, problem: :no_phases } }
  coding.encode(scheme, sign.phases) catch error {
    fail SignError { position, entry, problem: :miscoded(error) }
  }
}

spec fn is_acceptable(scheme: Scheme, sign: Sign) -> Bool {
  opaque

  not naming.is_blank(sign.entry)
    and not sign.phases.is_empty()
    and every phase in sign.phases { scheme.accepts(phase) }
}

spec fn is_table_of(all: Forms, scheme: Scheme, signs: [Sign]) -> Bool {
  all.size() == signs.size and is_table_from(all, scheme, signs, 0)
}

// Whether a table has the numbers for a run of signs.
spec fn is_table_from(all: Forms, scheme: Scheme, signs: [Sign], start: Int) -> Bool {
  all.shape == coding.shape(scheme)
    and 0 <= start <= signs.size - all.size()
    and every at in 0..all.size() {
      scheme.is_encoding(signs[start + at].phases, all.at(at))
        and all.phases(at) == signs[start + at].phases.size
    }
}
