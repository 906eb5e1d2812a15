// How Hana stands after several calls, when her guardians are Yuko, Ken and Gran.
import test_tabs { css }
import server/scenarios { TestClient, becomes_true, wait }
import ./guardians
import ./main { play }
import ./notices { NewNotice }
import ./people
import ./scenes/accounts { new_guardian }
import ./scenes/actions { answering, deciding, desk_row, says }
import ./scenes/mailboxes { let_mail_go, mail_counts }
import ./scenes/school { School, collected, going_home, march, open_school, walks }
import ./scenes/screens { open_board }
import ./standing { Standing, Step, whiteboard }

with scenarios

// Returns the school, with Gran signed in and her id.
fn school_with_gran() -> (School, TestClient, Text) {
  school = open_school()
  (gran, gran_id) = new_guardian(school.office, school.hana, "Gran", :grandparent)
  (school, gran, gran_id)
}

fn phones(school: School, guardian_id: Text?, choice: Int) {
  school.office.send(deciding(school, school.hana, choice, guardian_id))
}

fn hana_stands(school: School) -> Standing { desk_row(school, school.hana).standing }

test "a call with the mother doesn't erase what the father said by phone" {
  play(() => {
    (school, _, _) = school_with_gran()
    phones(school, school.ken_id, collected)
    says(school.yuko, school.hana, walks)
    expect hana_stands(school) is :unsettled
    phones(school, school.yuko_id, collected)
    expect hana_stands(school) == :decided(collected)

    since = let_mail_go()
    says(school.yuko, school.hana, walks)
    expect hana_stands(school) is :unsettled
    expect mail_counts(since, :unsettled, names: ["yuko", "ken", "gran"]) == [0, 1, 1]

    says(school.ken, school.hana, walks)
    expect hana_stands(school) == :agreed(walks)
  })
}

test "a guardian's call stands until they phone again" {
  play(() => {
    (school, gran, _) = school_with_gran()
    phones(school, school.yuko_id, collected)
    phones(school, school.ken_id, collected)
    says(school.ken, school.hana, walks)
    expect hana_stands(school) is :unsettled
    phones(school, school.yuko_id, walks)
    expect hana_stands(school) == :decided(walks)
    says(gran, school.hana, walks)
    expect hana_stands(school) == :agreed(walks)
  })
}

test "a guardian takes back their call by pressing the answer that they gave before it" {
  play(() => {
    (school, gran, _) = school_with_gran()
    says(school.yuko, school.hana, walks)
    phones(school, school.yuko_id, collected)
    phones(school, school.ken_id, walks)
    says(gran, school.hana, walks)
    expect hana_stands(school) is :unsettled
    says(school.yuko, school.hana, walks)
    expect hana_stands(school) == :agreed(walks)
  })
}

test "a decision with someone else counts only while it's the last" {
  play(() => {
    (school, gran, _) = school_with_gran()
    phones(school, none, collected)
    phones(school, school.ken_id, walks)
    says(gran, school.hana, walks)
    expect hana_stands(school) == :agreed(walks)
  })
}

test "a former guardian's earlier call is withdrawn, even if they're added back" {
  play(() => {
    (school, _, _) = school_with_gran()
    phones(school, school.yuko_id, collected)
    phones(school, school.ken_id, collected)
    says(school.ken, school.hana, walks)
    expect hana_stands(school) is :unsettled
    school.office.send(Server.guardians.remove(school.hana, school.yuko_id))
    expect hana_stands(school) == :agreed(walks)
    school.office.send(Server.guardians.add(school.hana, school.yuko_id, :mother))
    expect hana_stands(school) == :agreed(walks)
  })
}

test "removing the father leaves the decision that was made with the mother" {
  play(() => {
    (school, _, _) = school_with_gran()
    says(school.yuko, school.hana, walks)
    phones(school, school.yuko_id, collected)
    phones(school, school.ken_id, collected)
    school.office.send(Server.guardians.remove(school.hana, school.ken_id))
    row = desk_row(school, school.hana)
    expect row.standing == :decided(collected)
    expect row.decision?.what == :decided(collected, "Yuko", "")
    expect row.history.map(event => event.what) == [
      :answered(walks),
      :decided(collected, "Yuko", ""),
      :decided(collected, "Ken", ""),
      :withdrew("Ken"),
    ]
  })
}

test "a decision comes back when the call that overruled it is withdrawn" {
  play(() => {
    (school, _, _) = school_with_gran()
    phones(school, school.yuko_id, walks)
    phones(school, school.ken_id, collected)
    school.office.send(Server.guardians.remove(school.hana, school.ken_id))
    expect hana_stands(school) == :decided(walks)
  })
}

test "a decision that comes back doesn't override a press that came after it" {
  play(() => {
    (school, _, gran_id) = school_with_gran()
    says(school.yuko, school.hana, walks)
    phones(school, each(some(gran_id), none), collected)
    phones(school, school.ken_id, walks)
    says(school.yuko, school.hana, walks)
    school.office.send(Server.guardians.remove(school.hana, school.ken_id))
    expect hana_stands(school) is :unsettled
  })
}

test "a child has no answer once both who phoned have gone, in either order" {
  play(() => {
    (school, _, _) = school_with_gran()
    phones(school, school.yuko_id, collected)
    phones(school, school.ken_id, collected)
    is_yuko_first = each(true, false)
    for (is_yuko, then) in [
      (is_yuko_first, Standing.decided(collected)),
      (not is_yuko_first, Standing.silent),
    ] {
      if is_yuko {
        _ = school.office.send(Server.people.set_disabled(school.yuko_id, true))
      } else {
        school.office.send(Server.guardians.remove(school.hana, school.ken_id))
      }

      expect hana_stands(school) == then
    }
  })
}

test "nobody answers over a decision that has come back since they looked" {
  play(() => {
    (school, gran, _) = school_with_gran()
    phones(school, school.yuko_id, walks)
    phones(school, school.ken_id, collected)
    stale = answering(gran, school.hana, collected)
    school.office.send(Server.guardians.remove(school.hana, school.ken_id))
    expect gran.send(stale) fails e and e.code == "changed_elsewhere"
    expect hana_stands(school) == :decided(walks)
    says(gran, school.hana, collected)
    expect hana_stands(school) is :unsettled
  })
}

test "a removal that brings back no decision doesn't stop an answer" {
  play(() => {
    (school, gran, _) = school_with_gran()
    phones(school, school.ken_id, collected)
    if each(false, true) { phones(school, school.yuko_id, collected) }
    held_back = answering(gran, school.hana, collected)
    school.office.send(Server.guardians.remove(school.hana, school.ken_id))
    gran.send(held_back)
    expect hana_stands(school) == :agreed(collected)
  })
}

type Steps = List<Step> where it.size <= 24

// The proofs start from a thread, so this tries what the server puts in one. Whoever leaves is
// added straight back, and can then speak afresh.
test "the server matches the whiteboard, whoever answers, phones or leaves" (steps: Steps) {
  set_time_limit(2m)
  play(() => {
    (tonight, gran, gran_id) = school_with_gran()
    wait(6h)  // Tonight's notice closes.
    with_bus = NewNotice {
      ..going_home([tonight.hana], march(2)),
      choices: ["Walks home", "Collected", "Bus"],
    }

    school = School { ..tonight, notice: tonight.office.send(Server.notices.send(with_bus)) }
    guardians = [(school.yuko, school.yuko_id), (school.ken, school.ken_id), (gran, gran_id)]
    var heard = List<Step>()
    for step in steps {
      before = desk_row(school, school.hana)
      match step {
        :answer(who, choice) => says(guardians[Int(who)].0, school.hana, choice)
        :phone(who, choice) => phones(school, who.map(it => guardians[Int(it)].1), choice)
        :leave(who) => {
          school.office.send(Server.guardians.remove(school.hana, guardians[Int(who)].1))
          school.office.send(Server.guardians.add(school.hana, guardians[Int(who)].1, :other))
        }
      }

      // A press may go unrecorded only if it just repeats all that its guardian stands by.
      after = desk_row(school, school.hana)
      if step is :answer(who, choice) and after.history == before.history {
        name = ["Yuko", "Ken", "Gran"][Int(who)]
        expect after.answers.any(answer => answer.name == name and answer.choice == choice)
        expect not after.calls.any(call => {
          call.what is :decided(said, spoke_with, _) and spoke_with == name and said != choice
        })
      } else {
        heard.push(step)
      }

      expect after.standing == whiteboard(heard)
    }
  })
}

// ## Through the page

test "the board, the sheet and a guardian's row show what the father said in an earlier call"
    with test_tabs {
  play(() => {
    (school, gran, _) = school_with_gran()
    phones(school, school.ken_id, collected)
    says(school.yuko, school.hana, walks)
    phones(school, school.yuko_id, collected)
    says(school.yuko, school.hana, walks)

    (board, grans) = (open_board(school), gran.open_tab("/"))
    expect board.texts(css(".answer")) == ["Yuko: Walks home", "Ken, by phone: Collected"]
    board.click("Hana")
    kens_call = "Admin at reception recorded “Collected” after speaking with Ken"
    expect board.texts(css("dialog .by-phone p")) == [kens_call]
    expect grans.texts(css(".by-phone p")) == [kens_call]

    school.ken.open_tab("/").click("Hana: Walks home")
    expect becomes_true(5s, () => grans.texts(css(".own-row .badge")) == ["Walks home"])
    expect grans.count(css(".by-phone")) == 0
  })
}

test "an unsettled child shows every call that stands, and a settled one only the decision"
    with test_tabs {
  play(() => {
    (school, gran, gran_id) = school_with_gran()
    phones(school, school.yuko_id, walks)
    phones(school, school.ken_id, collected)
    phones(school, none, collected)
    says(gran, school.hana, collected)
    (board, grans) = (open_board(school), gran.open_tab("/"))
    expect board.texts(css(".answer")) == [
      "Gran: Collected",
      "Yuko, by phone: Walks home",
      "Ken, by phone: Collected",
      "Someone else, by phone: Collected",
    ]

    expect grans.texts(css(".by-phone p")) == [
      "Admin at reception recorded “Walks home” after speaking with Yuko",
      "Admin at reception recorded “Collected” after speaking with Ken",
      "Admin at reception recorded “Collected”",
    ]

    board.click("日本語")
    expect board.texts(css(".answer"))[2..]
      == ["Ken（電話）：Collected", "その他の方（電話）：Collected"]

    phones(school, gran_id, collected)
    decision = "Admin at reception recorded “Collected” after speaking with Gran"
    expect becomes_true(5s, () => grans.texts(css(".by-phone p")) == [decision])
  })
}

test "a sheet shows a guardian's call under their name, along with any answer" with test_tabs {
  play(() => {
    school = open_school()
    phones(school, school.ken_id, collected)
    says(school.yuko, school.hana, walks)
    (board, guardians) = (open_board(school), css("dialog .list li > div"))
    board.click("Ren")
    expect board.texts(guardians) == ["Yuko · Mother Hasn't answered"]
    board.click("Close")
    board.click("Hana")
    expect board.texts(guardians)
      == ["Yuko · Mother Walks home", "Ken · Father By phone: Collected"]

    // His answer takes back his call, and hers stays beside her new one.
    says(school.ken, school.hana, walks)
    phones(school, school.yuko_id, collected)
    expect becomes_true(5s, () => {
      board.texts(guardians)
        == ["Yuko · Mother Walks home By phone: Collected", "Ken · Father Walks home"]
    })
  })
}

test "a call isn't shown under another guardian who has the same name" {
  play(() => {
    school = open_school()
    namesake = guardians.Newcomer {
      name: "Ken",
      email: "k@example.com",
      phone: "",
      relation: :other,
    }

    school.office.send(Server.guardians.invite(school.hana, namesake))
    phones(school, school.ken_id, collected)
    phones(school, none, walks)
    expect desk_row(school, school.hana).guardians.map(it => it.by_phone)
      == [none, some(collected), none]
  })
}
