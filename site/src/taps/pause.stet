// Disables reception's one-press buttons for a moment, when another child's may have come under the
// finger.
import ./common { guard_time }

pub fn start() { count_down() }

action count_down() {
  restart if running

  await sleep(guard_time)
}

pub view Button(children: view(), ...button) {
  <button disabled={count_down.running} ...>children()</button>
}
