// Counts the children on a notice.
import ./rows { Mark }
import ./standing { Standing }

// `agreed` includes those who were decided by phone, and `by_choice` divides them up.
pub data Tally { agreed: Int, unsettled: Int, silent: Int, by_choice: List<Int> }

pub fn of(standings: [Standing], choice_count: Size) -> Tally {
  claim result.counts(standings, choice_count)

  var tally = Tally { agreed: 0, unsettled: 0, silent: 0, by_choice: [] }
  for child in standings {
    match child {
      :agreed(_) | :decided(_) => tally.agreed += 1
      :unsettled => tally.unsettled += 1
      :silent => tally.silent += 1
    }
  }

  tally.by_choice =
    List.filled_by(choice_count, choice => standings.count(it => it.choice() == choice))
  tally
}

// Whether nobody is left out, counted twice or put in the wrong group.
pub spec fn Tally.counts(self, standings: [Standing], choice_count: Int) -> Bool {
  @agreed + @unsettled + @silent == standings.size
    and @unsettled == standings.count(it => it is :unsettled)
    and @silent == standings.count(it => it is :silent)
    and @by_choice.size == choice_count
    and every choice in 0..@by_choice.size {
      @by_choice[choice] == standings.count(it => it == :agreed(choice) or it == :decided(choice))
    }
}

expect of([], 2) == Tally { agreed: 0, unsettled: 0, silent: 0, by_choice: [0, 0] }

expect of([:agreed(2), :silent, :decided(2), :unsettled, :silent, :agreed(0)], 3)
  == Tally { agreed: 3, unsettled: 1, silent: 2, by_choice: [1, 0, 2] }

pub data DoorTally { still_here: Int, checked_out: Int, absent: Int }

// `marks` has each child's mark that stands.
pub fn at_door(marks: [Mark?]) -> DoorTally {
  claim result.counts(marks)

  var tally = DoorTally { still_here: 0, checked_out: 0, absent: 0 }
  for mark in marks {
    match mark {
      none => tally.still_here += 1
      some(:checked_out(_)) => tally.checked_out += 1
      some(:absent) => tally.absent += 1
    }
  }

  tally
}

pub spec fn DoorTally.counts(self, marks: [Mark?]) -> Bool {
  @still_here + @checked_out + @absent == marks.size
    and @still_here == marks.count(it => it is none)
    and @absent == marks.count(it => it is some(:absent))
}

expect at_door([none, some(:absent), some(:checked_out(1)), none, some(:checked_out(0)), none])
  == DoorTally { still_here: 3, checked_out: 2, absent: 1 }
