// Opening the screens that several features share, and reading and filling them in.
import test_tabs { BrowserTab, css }
import ./school { School }

pub fn sign_in_by_form(tab: BrowserTab, name: Str, password: Str) {
  tab.type("Email", "{name}@example.com")
  tab.type("Password", password)
  tab.click("Sign in")
}

// ## The board and the door list

pub fn board_address(school: School) -> Text { "/desk/notices/{school.notice}" }
pub fn door_address(school: School) -> Text { "{board_address(school)}/door" }

pub fn open_board(school: School) -> BrowserTab { school.office.open_tab(board_address(school)) }
pub fn open_door(school: School) -> BrowserTab { school.office.open_tab(door_address(school)) }

// The board's counts of the unsettled, the silent and the agreed.
pub fn figures(tab: BrowserTab) -> List<Text> { tab.texts(css(".figure strong")) }

// ## A child's sheet

pub const message_field = "Message to the guardians"
pub const note_field = "Note, which the guardians will see"

// Picks a choice or a caller, or ticks a box. The same words may be elsewhere on the sheet.
pub fn pick(tab: BrowserTab, label: Str) { tab.click(css("label", text: label)) }
