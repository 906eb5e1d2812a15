// Messages between guardians and reception.
import test_tabs { BrowserTab, css }
import server/scenarios { becomes_true, wait }
import ./desk
import ./guardians
import ./inbox
import ./main { play }
import ./scenes/actions { deciding, desk_row, history, mark_of, own_row, seen_now }
import ./scenes/mailboxes { let_mail_go, mail_counts }
import ./scenes/school { collected, march, open_school, school_with_door, walks, with_notice }
import ./scenes/screens { message_field, open_board, open_door, pick }

with scenarios

test "a mother writes about one child, and reception reads it and replies" with test_tabs {
  play(() => {
    school = open_school()
    mothers = school.yuko.open_tab("/")
    mothers.type("Message about Ren", "He has a cold.")
    mothers.click(css("[aria-label=Ren] .message-form button"))
    expect mothers.texts(css("[aria-label=Ren] .bubble p")) == ["He has a cold."]
    expect mothers.is_visible("Reception hasn't read this yet")
      and mothers.value("Message about Ren") == ""
    expect school.ken.open_tab("/").count(css(".bubble")) == 0

    desk_list = school.office.open_tab("/desk")
    expect desk_list.is_visible("Unread messages about 1 child")
    board = open_board(school)
    expect board.texts(css(".latest")) == ["Unread He has a cold."]
    expect board.texts(css(".unread button")) == ["Ren"]
    board.click("Read the message about Ren")
    board.click("Mark as read")
    expect board.count(css(".unread")) == 0
    expect board.texts(css(".latest")) == ["He has a cold."]
    expect becomes_true(5s, () => mothers.is_visible("Read by reception"))
    expect becomes_true(5s, () => not desk_list.is_visible("Unread messages about 1 child"))

    board.type(message_field, "We'll keep an eye on him.")
    board.click("Send")
    expect becomes_true(5s, () => mothers.texts(css(".bubble b")) == ["Yuko", "Admin at reception"])
  })
}

test "a message isn't an answer" {
  play(() => {
    school = open_school()
    school.ken.send(Server.inbox.write(school.notice, school.hana, "I'll collect her."))
    expect own_row(school.yuko, school.hana).row.standing is :silent
  })
}

test "a message that reception hasn't been shown stays unread" {
  play(() => {
    school = open_school()
    school.ken.send(Server.inbox.write(school.notice, school.hana, "I'll be there at nine."))
    stale = seen_now(school, school.hana)
    school.ken.send(Server.inbox.write(school.notice, school.hana, "Make that ten."))
    for call in [Server.desk.mark_read(stale), Server.desk.reply(stale, "See you at nine.")] {
      expect school.office.send(call) fails e and e.code == "changed_elsewhere"
    }

    expect desk_row(school, school.hana).has_unread
  })
}

test "a reply or a decision marks the messages before it as read, and no later one" {
  play(() => {
    school = open_school()
    writing = Server.inbox.write(school.notice, school.hana, "Is class on?")
    school.ken.send(writing)
    replying = Server.desk.reply(seen_now(school, school.hana), "It is.")
    school.office.send(each(replying, deciding(school, school.hana, walks)))
    expect not desk_row(school, school.hana).has_unread
    school.ken.send(writing)
    expect desk_row(school, school.hana).has_unread
  })
}

test "only a child's guardians write, until the notice closes" {
  play(() => {
    school = open_school()
    about_ren = Server.inbox.write(school.notice, school.ren, "Hello")
    expect school.ken.send(about_ren) fails e and e.kind is :not_found
    expect school.ken.send(Server.desk.reply(seen_now(school, school.hana), "Hello")) fails e
      and e.kind is :forbidden
    wait(3h)
    school.yuko.send(about_ren)
    wait(3h)
    expect school.yuko.send(about_ren) fails e and e.message.contains("closed")
  })
}

test "a guardian who is added later sees the message and the call's note, and can differ"
    with test_tabs {
  play(() => {
    school = school_with_door()
    school.yuko.send(Server.inbox.write(school.notice, school.ren, "He has a cold"))
    seen = seen_now(school, school.ren)
    school.office.send(Server.desk.decide(seen, collected, school.yuko_id, "Coming by car"))
    school.office.send(Server.guardians.add(school.ren, school.ken_id, :father))

    (since, fathers) = (let_mail_go(), school.ken.open_tab("/"))
    expect fathers.count(css(".letter")) == 1
    expect fathers.texts(css("h3")) == ["Hana Grade 5", "Ren Grade 6"]
    expect fathers.texts(css("[aria-label=Ren] .bubble p")) == ["He has a cold"]
    expect fathers.texts(css("[aria-label=Ren] .by-phone .typed")) == ["Coming by car"]

    fathers.click("Ren: Walks home")
    expect desk_row(school, school.ren).standing is :unsettled
    expect mail_counts(since, :unsettled) == [1, 0, 0] and since.outgoing_calls("MAIL").size == 1
  })
}

// ## Reception's unsent message

fn record_decision(board: BrowserTab) {
  pick(board, "Walks home")
  board.click("Someone else")
  board.click("Record decision")
}

test "an unsent message outlasts a decision, under its own child, until it's sent" with test_tabs {
  play(() => {
    board = open_board(open_school())
    board.click("Hana")
    board.type(message_field, "Please bring an umbrella")
    record_decision(board)
    board.click("Sora")
    expect board.value(message_field) == ""
    board.click("Close")
    board.click("Hana")
    expect board.value(message_field) == "Please bring an umbrella"

    board.click("Send")
    expect board.texts(css(".bubble p")) == ["Please bring an umbrella"]
    expect board.value(message_field) == ""
    board.click("Close")
    board.click("Hana")
    expect board.value(message_field) == ""
  })
}

test "each child keeps their own unsent message, however their sheet is closed" with test_tabs {
  set_time_limit(2m)
  play(() => {
    (board, way) = (open_board(open_school()), each(0..3))
    var unsent = Map<Text, Text>()
    visits: List<(Text, Text?)> = [
      ("Hana", "Two\nlines "), ("Sora", "For Sora"), ("Ren", none), ("Hana", none),
      ("Hana", "Rewritten"), ("Sora", ""), ("Hana", none), ("Sora", none),
    ]

    for (name, typed) in visits {
      board.click(name)
      expect board.value(message_field) == (unsent.get(name) else "")
      if typed is some(text) {
        board.type(message_field, text)
        unsent[name] = text
      }

      match way {
        0 => board.click("Close")
        1 => board.press("escape")
        else => record_decision(board)
      }

      // Stet quotes typing that it takes for lost, and the quote would stay over the next sheet.
      expect board.count(css(".child-sheet")) == 0 and not board.screen().contains("You had typed")
    }
  })
}

test "an unsent message outlasts another child's mark on the door list" with test_tabs {
  play(() => {
    school = school_with_door()
    tab = open_door(school)
    tab.click("Hana")
    tab.type(message_field, "Please bring an umbrella")
    tab.click("Close")
    wait(2s)
    tab.click("Mark Sora absent")
    wait(2s)
    tab.click("Hana")
    expect tab.value(message_field) == "Please bring an umbrella"
    expect mark_of(school, school.sora) == some(:absent) and history(school, school.hana) == []
  })
}

test "an unsent message doesn't follow its child to another notice" with test_tabs {
  play(() => {
    school = open_school()
    next = with_notice(school, [school.hana], march(2))
    board = open_board(school)
    board.click("Hana")
    board.type(message_field, "About tonight")
    board.click("Close")
    board.click("Desk")
    board.click(css("a[href$='{next.notice}']"))
    board.click("Hana")
    expect board.value(message_field) == "" and not board.screen().contains("About tonight")
  })
}

test "a message that's refused stays unsent" with test_tabs {
  play(() => {
    school = open_school()
    board = open_board(school)
    board.click("Hana")
    board.type(message_field, "See you at nine.")
    school.ken.send(Server.inbox.write(school.notice, school.hana, "Make that ten."))
    board.click("Send")
    expect desk_row(school, school.hana).history.size == 1
    board.click("Close")
    board.click("Hana")
    expect board.value(message_field) == "See you at nine."
  })
}

test "a message that's sent slowly clears only itself, though its sheet was closed" with test_tabs {
  play(() => {
    school = open_school()
    board = open_board(school)
    board.click("Hana")
    board.type(message_field, "Sent\nslowly ")
    board.set_network(:late_request(5s))
    board.click("Send")
    board.click("Close")

    // Whose sheet is open when the reply comes, and what has been typed in it.
    (name, typed) = each(("Hana", ""), ("Hana", "Another"), ("Sora", "Another"))
    board.click(name)
    if not typed.is_empty() { board.type(message_field, typed) }
    expect desk_row(school, school.hana).history.is_empty()
    wait(20s)
    expect desk_row(school, school.hana).history.size == 1 and board.value(message_field) == typed
    for child in ["Hana", "Sora"] {
      board.click("Close")
      board.click(child)
      expect board.value(message_field) == if child == name { typed } else { "" }
    }
  })
}
