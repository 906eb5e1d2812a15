// Whether a guardian's message is waiting for reception. A mark can't be made until it's been read.
import ./rows { Entry }

// Reception can't reply or decide without having been shown the thread, so those count as reading.
pub fn has_unread(thread: [Entry]) -> Bool {
  // The rule about marks and the code both call this, so only this claim would notice a mistake.
  claim result == any at in 0..thread.size {
    thread[at].act is :wrote(_) and every later in at + 1..thread.size {
      thread[later].act is not :replied(_) | :read | :decided(_)
    }
  }

  latest = thread.last_where(entry => entry.act is :wrote(_) | :replied(_) | :read | :decided(_))
  latest is some(entry) and entry.act is :wrote(_)
}
