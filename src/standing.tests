const walks = 0
const collected = 1

fn entry(author_id: Str, act: rows.Act) -> Entry { Entry { author_id, at: Moment.epoch(), act } }
pub fn says(guardian_id: Str, choice: Int) -> Entry { entry(guardian_id, :answered(choice)) }
pub fn leaves(guardian_id: Str) -> Entry { entry("desk", :withdrew(guardian_id)) }

pub fn phones(spoke_with: Text?, choice: Int) -> Entry {
  entry("desk", :decided(Decision { choice, spoke_with, note: "" }))
}

test "one answer is enough, and its guardian may change it" {
  expect of([]) is :silent
  expect of([says("mom", walks)]) == :agreed(walks)
  expect of([says("mom", walks), says("mom", collected)]) == :agreed(collected)
}

test "answers that differ leave the child unsettled until they match" {
  differing = [says("mom", walks), says("dad", collected)]
  expect of(differing) is :unsettled
  expect of(differing + [says("dad", collected)]) is :unsettled
  expect of(differing + [says("gran", collected)]) is :unsettled
  expect of(differing + [says("mom", collected)]) == :agreed(collected)
}

test "a decision settles the child until someone answers again" {
  decided = [says("mom", walks), says("dad", collected), phones("mom", collected)]
  expect of(decided) == :decided(collected)
  expect of(decided + [phones("dad", walks)]) == :decided(walks)
  expect of(decided + [says("mom", walks)]) is :unsettled
  expect of(decided + [says("gran", collected)]) is :unsettled
  expect of(decided + [says("mom", collected)]) == :agreed(collected)
}

test "an answer doesn't override what another guardian said by phone" {
  expect of([phones("dad", collected), says("mom", walks)]) is :unsettled
  expect of([phones(none, collected), says("mom", walks)]) is :unsettled
  expect of([phones("dad", collected), says("mom", collected)]) == :agreed(collected)
  expect of([phones("dad", collected), says("dad", walks)]) == :agreed(walks)
}

test "a former guardian's answer doesn't count" {
  expect of([says("dad", collected), leaves("dad")]) is :silent
  expect of([says("mom", walks), says("dad", collected), leaves("dad")]) == :agreed(walks)
  expect of([phones("mom", walks), says("dad", collected), leaves("dad")]) == :decided(walks)
}

test "nor does what a former guardian said by phone" {
  expect of([phones("dad", collected), leaves("dad")]) is :silent
  expect of([says("mom", walks), phones("dad", collected), leaves("dad")]) == :agreed(walks)
  expect of([phones("mom", walks), phones("dad", collected), leaves("dad")]) == :decided(walks)
  expect of([phones(none, walks), phones("dad", collected), leaves("dad")]) == :decided(walks)
}

pub type Someone = mom | dad | gran
pub type Choice = Int where 0 <= it <= 2
pub type Step = answer(Someone, Choice) | phone(Someone?, Choice) | leave(Someone)

// The model is a whiteboard, on which each guardian has a line for their answer and one for their
// call. It's filled in afresh from the steps, leaving out all that anyone said before they left.
pub fn whiteboard(steps: [Step]) -> Standing {
  var lines = Map<Someone, Int>(), phone_lines = Map<Someone?, Int>(), decided: Int? = none
  for i, step in steps {
    match step {
      :answer(who, choice) if not steps[i..].has(:leave(who)) => {
        lines[who] = choice
        _ = phone_lines.swap_remove(who)
        decided = none
      }
      :phone(who, choice) if not (who is some(caller) and steps[i..].has(:leave(caller))) => {
        _ = phone_lines.swap_remove(none)
        phone_lines[who] = choice
        decided = choice
      }
      else => {}
    }
  }

  if decided is some(choice) { return :decided(choice) }
  written = lines.values() + phone_lines.values()
  match Set.of(written).size {
    0 => :silent
    1 => :agreed(written[0])
    else => :unsettled
  }
}

test "it matches a whiteboard at reception" (steps: List<Step>) {
  var thread = List<Entry>()
  for i, step in steps {
    thread.push(match step {
      :answer(who, choice) => says(who.name, choice)
      :phone(who, choice) => phones(who.map(it => Text(it.name)), choice)
      :leave(who) => leaves(who.name)
    })

    expect of(thread) == whiteboard(steps[..i + 1])
  }
}
