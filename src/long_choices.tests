// Long choices on narrow screens. Nothing may be cut off, or pushed out of sight.
import test_tabs { BrowserTab, css }
import server/scenarios { wait }
import ./desk { open_board }
import ./main { play }
import ./school { School, open_school, says }

with scenarios, test_tabs

// Fails unless each match is within the screen's width, and shows all that it holds.
fn check_whole(tab: BrowserTab, selector: Str) {
  width = tab.bounding_box(css("html")).width
  for box in tab.bounding_boxes(css(selector)) {
    expect box.x >= -0.5 and box.x + box.width <= width + 0.5
  }

  expect not tab.overflows_horizontally(css(selector))
}

fn open_sheet(school: School, name: Str, width: Int) -> BrowserTab {
  tab = school.office.open_tab("/desk/notices/{school.notice}/door")
  tab.resize(width, 800)
  tab.click(name)
  tab
}

const grandmother = "Will be collected by grandmother"
const grandfather = "Will be collected by grandfather"

test "the sheet shows each guardian's whole answer under their name" {
  play(() => {
    school = open_school(has_door: true, choices: [grandmother, grandfather])
    says(school.yuko, school.hana, 0)
    says(school.ken, school.hana, 1)
    tab = open_sheet(school, "Hana", 375)
    expect tab.texts(css("dialog .list li"))
      == ["Yuko · Mother {grandmother} 090-1111-1111", "Ken · Father {grandfather} 090-2222-2222"]

    check_whole(tab, "dialog .list :is(small, .phone)")
  })
}
