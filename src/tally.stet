// Counts the children on a notice.
import ./standing { Standing }

// `agreed` includes those who were decided by phone, and `by_choice` divides them up.
pub data Tally { agreed: Int, unsettled: Int, silent: Int, by_choice: List<Int> }

pub fn of(standings: [Standing], choice_count: Size) -> Tally {
  claim result.counts(standings, choice_count)

  var tally = Tally { agreed: 0, unsettled: 0, silent: 0, by_choice: [] }
  for child in standings {
    match child {
      :agreed(_) | :decided(_) => tally.agreed += 1
      :unsettled => tally.unsettled += 1
      :silent => tally.silent += 1
    }
  }

  tally.by_choice =
    List.filled_by(choice_count, choice => standings.count(it => it.choice() == choice))
  tally
}

// Whether nobody is left out, counted twice or put in the wrong group.
pub spec fn Tally.counts(self, standings: [Standing], choice_count: Int) -> Bool {
  @agreed + @unsettled + @silent == standings.size
    and @unsettled == standings.count(it => it is :unsettled)
    and @silent == standings.count(it => it is :silent)
    and @by_choice.size == choice_count
    and every choice in 0..@by_choice.size {
      @by_choice[choice] == standings.count(it => it == :agreed(choice) or it == :decided(choice))
    }
}

expect of([], 2) == Tally { agreed: 0, unsettled: 0, silent: 0, by_choice: [0, 0] }

expect of([:agreed(2), :silent, :decided(2), :unsettled, :silent, :agreed(0)], 3)
  == Tally { agreed: 3, unsettled: 1, silent: 2, by_choice: [1, 0, 2] }
