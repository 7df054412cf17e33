import ./form { resting, unrecorded }
import ./samples { hands, small }

// A phase has the right hand's two features, the left's two and then the face's one. Codes 10 and
// 11 are a mirror pair, and so are 14 and 15.
const face = 2

test "signs with no recorded difference have none to count" {
  expect count(small, 0, hands(8, 8), hands(8, each(Code(8), unrecorded))) == 0
}

test "every difference has to be in the topic" {
  expect count(small, 0, hands(8, 8), hands(12, 8)) == 1
  expect count(small, each(1, face), hands(8, 8), hands(12, 8)) is none
  expect count(small, each(0, face), hands(8, 8), [12, 8, 8, 8, 12]) is none
}

test "a resting hand or a missing phase is never a change" {
  expect count(small, 0, hands(8, 8), hands(8, resting)) is none
  expect count(small, 0, hands(8, 8), hands(8, 8) + [8, 0, 0, 0, 0]) is none
}

test "a hand changes the same way in every phase where it changes" {
  held = hands(8, 8) + hands(8, 8)
  expect count(small, 0, held, hands(12, 8) + hands(12, 8)) == 2
  expect count(small, 0, held, hands(12, 8) + hands(16, 8)) is none
  expect count(small, 0, hands(8, 12) + hands(8, 16), held) is none
}

test "so does the face" {
  held = hands(8, 8) + hands(8, 8)
  expect count(small, face, held, [8, 8, 8, 8, 10, 8, 8, 8, 8, 10]) == 2
  expect count(small, face, held, [8, 8, 8, 8, 10, 8, 8, 8, 8, 11]) is none
}

test "two hands change alike, or with both codes mirrored" {
  expect count(small, 0, hands(10, 10), hands(14, 14)) == 2
  expect count(small, 0, hands(10, 11), hands(14, 15)) == 2
  expect count(small, 0, hands(8, 8), hands(14, 15)) == 2
  expect count(small, 0, hands(10, 10), hands(14, 15)) is none
  expect count(small, 0, hands(8, 12), hands(12, 8)) is none
}

test "the hands needn't change in the same phase" {
  expect count(small, 0, hands(8, 8) + hands(8, 8), hands(12, 8) + hands(8, 12)) == 2
}
