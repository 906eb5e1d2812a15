// How many children are unsettled, silent and agreed.
import ../../src/shown { Heading }
import ../../src/tally { Tally }
import ./notice_parts { Kind, kind_text, label_of }

fn count_of(tally: Tally, kind: Kind) -> Int {
  match kind {
    :unsettled => tally.unsettled
    :silent => tally.silent
    :agreed => tally.agreed
  }
}

// Pressing a tile sets `show` to its group, and pressing it again clears that.
pub view TallyTiles(heading: Heading, tally: Tally, edit show: Kind?) {
  <div class="tiles">
    for kind in Kind.all {
      count = count_of(tally, kind)
      <button
        class="plain tile"
        class.zero={count == 0}
        data-standing={kind.name}
        aria-pressed={@show == kind}
        on.click={@show = if @show == kind { none } else { kind }}
      >
        <span class="figure"><span>{kind_text(kind)}</span><strong>{count}</strong></span>
        if kind is :agreed {
          <span class="by-choice">
            for choice, chosen in tally.by_choice key choice {
              <span><span>{label_of(heading, choice)}</span><b>{chosen}</b></span>
            }
          </span>
        }
      </button>
    }
  </div>
}

// A bar that's divided among the groups, with the figures under it.
pub view TallyBar(tally: Tally) {
  <div class="tally">
    <div class="bar" aria-hidden="true">
      for kind in Kind.all if count_of(tally, kind) > 0 {
        <span data-standing={kind.name} style.flex-grow="{count_of(tally, kind)}"></span>
      }
    </div>
    <ul>
      for kind in Kind.all {
        count = count_of(tally, kind)
        <li data-standing={kind.name} class.zero={count == 0}>
          <b>{count}</b>" {kind_text(kind)}"
        </li>
      }
    </ul>
  </div>
}
