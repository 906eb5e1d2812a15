// Whose message reception is reading, and whether they're still the child's guardian.
import calls { Edit }
import random
import test_tabs { BrowserTab, css }
import server/scenarios { becomes_true, wait }
import ./account { Contact }
import ./desk
import ./guardians
import ./inbox
import ./main { play }
import ./people
import ./scenes/actions { desk_row, history, mark_of, says, seen_now }
import ./scenes/school { collected, school_with_door }
import ./scenes/screens { open_board, open_door, pick }

with scenarios, test_tabs

const back_gate = "I'll collect her at the back gate"

// Who wrote each row's message, and then its words.
fn row_messages(tab: BrowserTab) -> List<Text> { tab.texts(css("td :is(.writer, .latest)")) }

// Who wrote each message that's shown in full.
fn writers(tab: BrowserTab) -> List<Text> { tab.texts(css(".bubble .writer")) }

test "a row names who wrote its message, and says so once they're no longer a guardian" {
  play(() => {
    school = school_with_door()
    says(school.yuko, school.hana, collected)
    school.ken.send(Server.inbox.write(school.notice, school.hana, back_gate))
    door = open_door(school)
    tabs = [door, open_board(school)]
    for tab in tabs { expect row_messages(tab) == ["Ken", "Unread {back_gate}"] }

    school.office.send(Server.desk.mark_read(seen_now(school, school.hana)))
    school.office.send(Server.guardians.remove(school.hana, school.ken_id))
    wait(3s)
    for tab in tabs {
      expect row_messages(tab) == ["Ken no longer a guardian", back_gate]
      tab.click("Hana")
      expect writers(tab) == ["Ken no longer a guardian"]
      tab.click("Close")
    }

    mothers = school.yuko.open_tab("/")
    expect mothers.has_text(css(".bubble"), back_gate)
    expect not mothers.screen().contains("no longer a guardian")
    wait(1s)
    door.click("Check out Hana: Collected")
    expect mark_of(school, school.hana) == some(:checked_out(collected))

    school.office.send(Server.guardians.add(school.hana, school.ken_id, :father))
    for tab in tabs {
      expect becomes_true(5s, () => row_messages(tab) == ["Ken", back_gate])
    }
  })
}

test "a removal after midnight labels the message on the closed notice, and withdraws nothing" {
  play(() => {
    school = school_with_door()
    says(school.ken, school.hana, collected)
    school.ken.send(Server.inbox.write(school.notice, school.hana, "Back gate"))
    wait(301m)
    school.office.send(Server.guardians.remove(school.hana, school.ken_id))
    expect desk_row(school, school.hana).standing == :agreed(collected)
    expect history(school, school.hana) == [:answered(collected), :wrote("Back gate")]

    tab = open_board(school)
    expect tab.is_visible("Closed") and tab.texts(css(".answer")) == ["Ken: Collected"]
    expect row_messages(tab) == ["Ken no longer a guardian", "Unread Back gate"]
    tab.click("Hana")
    expect writers(tab) == ["Ken no longer a guardian"]
    expect tab.texts(css(".bubble p")) == ["Back gate"]
  })
}

type Parent = mom | dad
type Sibling = hana | ren

type Step =
  | writes(Parent, Sibling)
  | removed(Parent, Sibling)
  | added(Parent, Sibling)
  | reply(Sibling)

fn expected_name(writer: Parent?, is_guardian: [Bool]) -> Text {
  who = writer else return "Admin at reception"
  if is_guardian[Int(who)] { "Yuko" } else { "Yuko no longer a guardian" }
}

// Ken is renamed Yuko, so that a name can't tell the two apart, and he works at reception too.
fn check_labels_after(steps: [Step]) {
  play(() => {
    school = school_with_door()
    (office, notice) = (school.office, school.notice)
    kens = Contact { name: "Ken", phone: "090-2222-2222" }
    _ = office.send(Server.people.update_contact(school.ken_id, Edit.of(kens, Contact {
      ..kens,
      name: "Yuko",
    })))

    _ = office.send(Server.people.set_role(school.ken_id, :reception))
    office.send(Server.guardians.add(school.ren, school.ken_id, :father))
    (parents, parent_ids, child_ids) =
      ([school.yuko, school.ken], [school.yuko_id, school.ken_id], [school.hana, school.ren])

    // For each child, who is their guardian, and who wrote each message. None is reception.
    var is_guardian = [[true, true], [true, true]]
    var written: List<List<Parent?>> = [[], []]
    opening: List<Step> = [
      :writes(:mom, :ren), :writes(:dad, :ren), :writes(:dad, :hana), :removed(:dad, :ren),
    ]
    for step in opening + steps {
      match step {
        :writes(who, child) if is_guardian[Int(child)][Int(who)] => {
          parents[Int(who)].send(Server.inbox.write(notice, child_ids[Int(child)], "Hello"))
          written[Int(child)].push(who)
        }
        :writes(_, _) => {}
        :removed(who, child) => {
          office.send(Server.guardians.remove(child_ids[Int(child)], parent_ids[Int(who)]))
          is_guardian[Int(child)][Int(who)] = false
        }
        :added(who, child) => {
          office.send(Server.guardians.add(child_ids[Int(child)], parent_ids[Int(who)], :other))
          is_guardian[Int(child)][Int(who)] = true
        }
        :reply(child) => {
          office.send(Server.desk.reply(seen_now(school, child_ids[Int(child)]), "Noted"))
          written[Int(child)].push(none)
        }
      }
    }

    hanas = written[0].map(writer => expected_name(writer, is_guardian[0]))
    rens = written[1].map(writer => expected_name(writer, is_guardian[1]))
    latest = [hanas, rens].filter_map(names => names.last_where(it => it != "Admin at reception"))
    tab = open_board(school)
    expect tab.texts(css("td .writer")) == latest
    tab.click("Door list")
    expect tab.texts(css("td .writer")) == latest

    // Ticking Ren shows his messages on Hana's sheet.
    office.send(Server.guardians.add(school.hana, school.emi_id, :grandparent))
    office.send(Server.guardians.add(school.ren, school.emi_id, :grandparent))
    wait(3s)
    tab.click("Hana")
    pick(tab, "Emi")
    tab.click("Also for Ren")
    expect writers(tab) == hanas + rens

    tab.close()
    for parent in parents {
      expect not parent.open_tab("/").screen().contains("no longer a guardian")
    }
  })
}

// Each run takes seconds in Chromium, so this draws a few long ones.
test "reception sees just the former guardians' messages labelled, and a guardian sees none" {
  set_time_limit(2m)
  var draws = random.new(each(0..8))
  check_labels_after(List.filled_by(20, _ => {
    (who, child) = (Parent.all[draws.below(2)], Sibling.all[draws.below(2)])
    match draws.below(5) {
      0 | 1 => Step.writes(who, child)
      2 => Step.removed(who, child)
      3 => Step.added(who, child)
      else => Step.reply(child)
    }
  }))
}

test "the labels are right among many replies, once both parents have been removed" {
  check_labels_after([
    :reply(:hana), :reply(:hana), :writes(:dad, :hana), :removed(:mom, :hana), :reply(:ren),
    :writes(:dad, :hana), :removed(:dad, :hana), :reply(:ren), :reply(:hana),
  ])
}
