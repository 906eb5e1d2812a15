const walks = 0
const collected = 1

fn entry(author_id: Str, act: rows.Act) -> Entry { Entry { author_id, at: Moment.epoch(), act } }
fn says(guardian_id: Str, choice: Int) -> Entry { entry(guardian_id, :answered(choice)) }
fn leaves(guardian_id: Str) -> Entry { entry("desk", :withdrew(guardian_id)) }

fn phones(spoke_with: Text?, choice: Int) -> Entry {
  entry("desk", :decided(Decision { choice, spoke_with, note: "" }))
}

test "one answer is enough, and its guardian may change it" {
  expect of([]) is :silent
  expect of([says("mom", walks)]) == :agreed(walks)
  expect of([says("mom", walks), says("mom", collected)]) == :agreed(collected)
}

test "answers that differ leave the child unsettled until they match" {
  differing = [says("mom", walks), says("dad", collected)]
  expect of(differing) is :unsettled
  expect of(differing + [says("dad", collected)]) is :unsettled
  expect of(differing + [says("gran", collected)]) is :unsettled
  expect of(differing + [says("mom", collected)]) == :agreed(collected)
}

test "a decision settles the child until someone answers again" {
  decided = [says("mom", walks), says("dad", collected), phones("mom", collected)]
  expect of(decided) == :decided(collected)
  expect of(decided + [phones("dad", walks)]) == :decided(walks)
  expect of(decided + [says("mom", walks)]) is :unsettled
  expect of(decided + [says("gran", collected)]) is :unsettled
  expect of(decided + [says("mom", collected)]) == :agreed(collected)
}

test "an answer doesn't override what another guardian said by phone" {
  expect of([phones("dad", collected), says("mom", walks)]) is :unsettled
  expect of([phones(none, collected), says("mom", walks)]) is :unsettled
  expect of([phones("dad", collected), says("mom", collected)]) == :agreed(collected)
  expect of([phones("dad", collected), says("dad", walks)]) == :agreed(walks)
}

test "a former guardian's answer doesn't count" {
  expect of([says("dad", collected), leaves("dad")]) is :silent
  expect of([says("mom", walks), says("dad", collected), leaves("dad")]) == :agreed(walks)
  expect of([phones("mom", walks), says("dad", collected), leaves("dad")]) == :decided(walks)
}

test "nor does what a former guardian said by phone" {
  expect of([phones("dad", collected), leaves("dad")]) is :silent
  expect of([says("mom", walks), phones("dad", collected), leaves("dad")]) == :agreed(walks)
  expect of([phones("mom", walks), phones("dad", collected), leaves("dad")]) is :silent
}

type Someone = mom | dad | gran
type Choice = Int where 0 <= it <= 2
type Step = answer(Someone, Choice) | phone(Someone?, Choice) | leave(Someone)

// The model is a whiteboard, on which each guardian has a line for their answer and one for their
// call. The last decision has one more.
test "it matches a whiteboard at reception" (steps: List<Step>) {
  var thread = List<Entry>(), lines = Map<Text, Int>(), phone_lines = Map<Text, Int>()
  var since_call = Set<Text>(), call: (Text?, Int)? = none
  for step in steps {
    match step {
      :answer(who, choice) => {
        thread.push(says(who.name, choice))
        lines[who.name] = choice
        _ = phone_lines.swap_remove(who.name)
        since_call.add(who.name)
      }
      :phone(who, choice) => {
        caller = who.map(it => Text(it.name))
        thread.push(phones(caller, choice))
        if caller is some(name) { phone_lines[name] = choice }
        call = (caller, choice)
        since_call = Set()
      }
      :leave(who) => {
        thread.push(leaves(who.name))
        _ = lines.swap_remove(who.name)
        _ = phone_lines.swap_remove(who.name)
        _ = since_call.swap_remove(who.name)
        if call is some((some(caller), _)) and caller == who.name { call = none }
      }
    }

    var written = Set.of(lines.values() + phone_lines.values())
    if call is some((caller, choice)) {
      if since_call.size == 0 {
        expect of(thread) == :decided(choice)
        continue
      }

      if caller is none { written.add(choice) }
    }

    if lines.size == 0 {
      expect of(thread) is :silent
    } else if written.size == 1 {
      expect of(thread) == :agreed(lines.values()[0])
    } else {
      expect of(thread) is :unsettled
    }
  }
}
