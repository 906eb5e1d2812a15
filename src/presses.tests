import ./standing { leaves, phones, says }

const walks = 0
const collected = 1

// Whether the mother's press on "Walks home" is dropped.
fn is_dropped(thread: [Entry]) -> Bool { is_repeat("mom", thread, walks) }

test "a press is dropped if it repeats the guardian's answer, and no decision is against it" {
  answer = says("mom", walks)
  expect is_dropped([answer]) and is_dropped([answer, says("dad", collected)])
  expect is_dropped([answer, phones(each("mom", "dad"), walks)])
  expect is_dropped([answer, phones("dad", collected), leaves("dad")])
  expect is_dropped([phones("gran", collected), answer, phones("dad", walks)])
}

test "a press is recorded if it isn't the guardian's own current answer" {
  expect not is_dropped([]) and not is_dropped([says("dad", walks)])
  expect not is_dropped([phones("mom", walks)])
  expect not is_dropped([says("mom", walks), says("mom", collected)])
  expect not is_dropped([says("mom", walks), leaves("mom")])
}

test "a press is recorded if it differs from the last decision, or from any since the answer" {
  answer = says("mom", walks)
  expect not is_dropped([answer, phones("dad", collected)])
  expect not is_dropped([answer, phones(none, collected)])
  expect not is_dropped([answer, phones("mom", collected), phones("dad", walks)])
  expect not is_dropped([answer, phones("gran", collected), phones("dad", walks)])
  expect not is_dropped([answer, phones(none, collected), phones("dad", walks)])
}
