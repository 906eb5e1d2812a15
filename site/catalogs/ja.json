{
  "deps/extra/data_table/data_table.Say.table_ascending: {column}, ascending": "{column}（昇順）",
  "deps/extra/data_table/data_table.Say.table_blank: (blank)": "（空欄）",
  "deps/extra/data_table/data_table.Say.table_clear_filters: Clear filters": "絞り込みを解除",
  "deps/extra/data_table/data_table.Say.table_clear_selection: Clear selection": "選択を解除",
  "deps/extra/data_table/data_table.Say.table_columns: Columns": "表示する列",
  "deps/extra/data_table/data_table.Say.table_descending: {column}, descending": "{column}（降順）",
  "deps/extra/data_table/data_table.Say.table_filter: Filter by {column}": "{column}で絞り込む",
  "deps/extra/data_table/data_table.Say.table_filter_in_use: Filter by {column} ({count, number})": "{column}で絞り込む（{count, number}）",
  "deps/extra/data_table/data_table.Say.table_loading: Loading…": "読み込み中…",
  "deps/extra/data_table/data_table.Say.table_no: No": "いいえ",
  "deps/extra/data_table/data_table.Say.table_no_matches: No results": "該当なし",
  "deps/extra/data_table/data_table.Say.table_no_matches_hint: Try other words, or fewer filters.": "別の言葉で検索するか、絞り込みを減らしてください。",
  "deps/extra/data_table/data_table.Say.table_no_rows: Nothing here yet": "まだ何もありません",
  "deps/extra/data_table/data_table.Say.table_number: {n, number}": "{n, number}",
  "deps/extra/data_table/data_table.Say.table_page_size: Rows per page": "1ページの件数",
  "deps/extra/data_table/data_table.Say.table_reset: Reset": "リセット",
  "deps/extra/data_table/data_table.Say.table_resize: Resize {column}": "{column}の幅を変更",
  "deps/extra/data_table/data_table.Say.table_search: Search": "検索",
  "deps/extra/data_table/data_table.Say.table_select_all: Select all {total, number}": "{total, number}件すべてを選択",
  "deps/extra/data_table/data_table.Say.table_select_page: Select all rows shown": "表示中の行をすべて選択",
  "deps/extra/data_table/data_table.Say.table_select_row: Select {row}": "{row}を選択",
  "deps/extra/data_table/data_table.Say.table_selected: {count, number} of {total, number} selected": "{total, number}件中{count, number}件を選択",
  "deps/extra/data_table/data_table.Say.table_showing: {first, number}–{last, number} of {total, number}": "{total, number}件中 {first, number}〜{last, number}件",
  "deps/extra/data_table/data_table.Say.table_sort: Sort by": "並べ替え",
  "deps/extra/data_table/data_table.Say.table_sort_rank: {column}, sort {rank, number}": "{column}（並べ替え{rank, number}）",
  "deps/extra/data_table/data_table.Say.table_unsorted: Default order": "標準の順序",
  "deps/extra/data_table/data_table.Say.table_yes: Yes": "はい",
  "deps/extra/data_table/pagination.Say.pagination_next: Next page": "次のページ",
  "deps/extra/data_table/pagination.Say.pagination_number: {page, number}": "{page, number}",
  "deps/extra/data_table/pagination.Say.pagination_page: Page {page, number}": "{page, number}ページ",
  "deps/extra/data_table/pagination.Say.pagination_pages: Pages": "ページ",
  "deps/extra/data_table/pagination.Say.pagination_previous: Previous page": "前のページ",
  "document: One Reply for Each Child": "お子さまひとりに、ひとつの返事",
  "site/src/account_screen.Say.change_password: Change password": "パスワードを変更",
  "site/src/account_screen.Say.changed: Your password has been changed.": "パスワードを変更しました。",
  "site/src/account_screen.Say.new_password: New password": "新しいパスワード",
  "site/src/account_screen.Say.old_password: Current password": "現在のパスワード",
  "site/src/account_screen.Say.phone: Your phone number": "電話番号",
  "site/src/account_screen.Say.phone_hint: Reception calls this if a child is unsettled. Other guardians can't see it.": "回答が分かれたときに、受付からこの番号へお電話します。ほかの保護者には表示されません。",
  "site/src/account_screen.Say.sign_out: Sign out": "ログアウト",
  "site/src/account_screen.Say.title: Your account": "アカウント",
  "site/src/app.Say.back: Back to the notices": "お知らせに戻る",
  "site/src/board_screen.Say.door: Door list": "退出リスト",
  "site/src/board_table.Say.answer: {name}: {choice}": "{name}：{choice}",
  "site/src/board_table.Say.answers: Guardians' answers": "保護者の回答",
  "site/src/board_table.Say.by_phone: By phone: {choice}": "電話：{choice}",
  "site/src/board_table.Say.call: {name}, by phone: {choice}": "{name}（電話）：{choice}",
  "site/src/board_table.Say.child: Child": "生徒",
  "site/src/board_table.Say.children: Children on this notice": "このお知らせの対象生徒",
  "site/src/board_table.Say.class_name: Class": "クラス",
  "site/src/board_table.Say.message: Latest message": "最新のメッセージ",
  "site/src/board_table.Say.no_guardian: No guardian here": "保護者未登録",
  "site/src/board_table.Say.nobody: No child is in this group.": "該当する生徒はいません。",
  "site/src/board_table.Say.open: Open": "開く",
  "site/src/board_table.Say.someone_else: Someone else": "その他の方",
  "site/src/board_table.Say.standing: Outcome": "状況",
  "site/src/board_table.Say.waiting_for: Waiting for {names}": "{names}さんの回答待ち",
  "site/src/child_picker.Say.chosen: {count, plural, one {# child} other {# children}} chosen": "{count}名を選択中",
  "site/src/child_picker.Say.classes: Whole classes": "クラスごとに選択",
  "site/src/child_picker.Say.find: Find a child by name": "生徒を名前で探す",
  "site/src/child_picker.Say.unreachable: {count, plural, one {# of them has} other {# of them have}} no guardian here, so you'll need to phone.": "うち{count}名は保護者が未登録のため、電話での確認が必要です。",
  "site/src/child_screen.Say.details: Details": "生徒情報",
  "site/src/child_screen.Say.guardians: Guardians": "保護者",
  "site/src/child_screen.Say.has_left: Has left the school, and gets no new notices": "退塾済み（新しいお知らせの対象にしない）",
  "site/src/child_screen.Say.name: Name": "氏名",
  "site/src/child_screen.Say.reading: Reading in kana": "ふりがな",
  "site/src/child_sheet.Say.close: Close": "閉じる",
  "site/src/child_sheet.Say.history: History": "履歴",
  "site/src/child_sheet.Say.mark_read: Mark as read": "既読にする",
  "site/src/child_sheet.Say.messages: Messages": "メッセージ",
  "site/src/child_sheet.Say.write: Message to the guardians": "保護者へのメッセージ",
  "site/src/children_screen.Say.add: Add": "追加",
  "site/src/children_screen.Say.add_child: Add a child": "生徒を追加",
  "site/src/children_screen.Say.enrolled: {count, plural, one {# child is} other {# children are}} enrolled.": "在籍 {count}名",
  "site/src/children_screen.Say.has_left: Has left": "退塾済み",
  "site/src/children_screen.Say.name: Name": "氏名",
  "site/src/children_screen.Say.no_guardian: No guardian yet": "保護者未登録",
  "site/src/children_screen.Say.nobody: Add the first child, and then invite their guardians.": "まず生徒を追加し、その保護者を招待してください。",
  "site/src/children_screen.Say.title: Children": "生徒",
  "site/src/compose_screen.Say.absent: Will be absent": "欠席",
  "site/src/compose_screen.Say.add_choice: Add a choice": "選択肢を追加",
  "site/src/compose_screen.Say.attendance: Attendance": "出欠",
  "site/src/compose_screen.Say.attendance_title: Will your child attend?": "お子さまの出欠をお知らせください",
  "site/src/compose_screen.Say.attends: Will attend": "出席",
  "site/src/compose_screen.Say.blank: Blank": "白紙",
  "site/src/compose_screen.Say.body: Details": "本文",
  "site/src/compose_screen.Say.choice: Choice {number}": "選択肢{number}",
  "site/src/compose_screen.Say.choices: Choices": "選択肢",
  "site/src/compose_screen.Say.collected: Will be collected": "お迎え",
  "site/src/compose_screen.Say.day: Day that it's about": "対象の日",
  "site/src/compose_screen.Say.deadline_day: Reply by": "回答期限",
  "site/src/compose_screen.Say.deadline_time: Time": "時刻",
  "site/src/compose_screen.Say.door: Check children out at the door": "出口で生徒の退出を記録する",
  "site/src/compose_screen.Say.door_is_final: This can't be changed once it's sent.": "送信後は変更できません。",
  "site/src/compose_screen.Say.going_home: Going home": "帰宅方法",
  "site/src/compose_screen.Say.going_home_title: How will your child get home?": "お子さまの帰宅方法をお知らせください",
  "site/src/compose_screen.Say.heading: New notice": "お知らせを作成",
  "site/src/compose_screen.Say.is_final: The words and choices can't be changed once it's sent.": "送信後は本文と選択肢を変更できません。",
  "site/src/compose_screen.Say.recipients: Who it concerns": "対象の生徒",
  "site/src/compose_screen.Say.send: Send notice": "お知らせを送信",
  "site/src/compose_screen.Say.start_from: Start from": "ひな形",
  "site/src/compose_screen.Say.title: Title": "件名",
  "site/src/compose_screen.Say.walks: Walks home": "徒歩で帰宅",
  "site/src/conversation.Say.at_reception: {name} at reception": "受付 {name}",
  "site/src/conversation.Say.former: no longer a guardian": "現在は保護者ではありません",
  "site/src/conversation.Say.read: Read by reception": "受付が確認しました",
  "site/src/conversation.Say.send: Send": "送信",
  "site/src/conversation.Say.unread: Reception hasn't read this yet": "受付はまだ読んでいません",
  "site/src/decision_form.Say.also_for: Also for {name}": "{name}さんにも記録する",
  "site/src/decision_form.Say.by_phone: Decision by phone": "電話での決定",
  "site/src/decision_form.Say.note: Note, which the guardians will see": "メモ（保護者にも表示されます）",
  "site/src/decision_form.Say.outcome: What was decided": "決定した内容",
  "site/src/decision_form.Say.record: Record decision": "決定を記録",
  "site/src/decision_form.Say.recorded: Recorded for {name}.": "{name}さんの決定を記録しました。",
  "site/src/decision_form.Say.someone_else: Someone else": "その他の方",
  "site/src/decision_form.Say.spoke_with: Who you spoke with": "お話しした相手",
  "site/src/decision_form.Say.undo_first: To record a decision, first undo the mark on the door list.": "決定を記録するには、先に退出リストで記録を取り消してください。",
  "site/src/desk_screen.Say.earlier: Earlier notices": "過去のお知らせ",
  "site/src/desk_screen.Say.new_notice: New notice": "お知らせを作成",
  "site/src/desk_screen.Say.none_current: There are no notices for today or later.": "本日以降のお知らせはありません。",
  "site/src/desk_screen.Say.none_earlier: There are no earlier notices.": "過去のお知らせはありません。",
  "site/src/desk_screen.Say.still_here: {count, plural, one {# child is} other {# children are}} still here": "在室 {count}名",
  "site/src/desk_screen.Say.title: Reception desk": "受付",
  "site/src/desk_screen.Say.unread: Unread messages about {count, plural, one {# child} other {# children}}": "未読メッセージ {count}名分",
  "site/src/door_screen.Say.absent: Absent": "欠席",
  "site/src/door_screen.Say.board: Board": "回答一覧",
  "site/src/door_screen.Say.checked_out: Checked out": "退出済み",
  "site/src/door_screen.Say.no_door: Children aren't checked out on this notice.": "このお知らせでは退出を記録しません。",
  "site/src/door_screen.Say.still_here: Still here": "在室",
  "site/src/door_screen.Say.title: Door list": "退出リスト",
  "site/src/door_table.Say.absent: Absent": "欠席",
  "site/src/door_table.Say.absent_named: Mark {name} absent": "{name}さんを欠席にする",
  "site/src/door_table.Say.at_door: At the door": "退出の記録",
  "site/src/door_table.Say.check_out: Check out: {choice}": "退出：{choice}",
  "site/src/door_table.Say.check_out_named: Check out {name}: {choice}": "{name}さんを退出：{choice}",
  "site/src/door_table.Say.child: Child": "生徒",
  "site/src/door_table.Say.children: Children on this notice": "このお知らせの対象生徒",
  "site/src/door_table.Say.class_name: Class": "クラス",
  "site/src/door_table.Say.is_closed: This notice is closed.": "このお知らせは終了しました。",
  "site/src/door_table.Say.is_early: Not until the notice's day.": "対象の日になると記録できます。",
  "site/src/door_table.Say.is_not_settled: Needs a decision before checking out.": "退出の前に、決定の記録が必要です。",
  "site/src/door_table.Say.is_unread: Mark the message as read first.": "先にメッセージを既読にしてください。",
  "site/src/door_table.Say.note: Note: {text}": "メモ：{text}",
  "site/src/door_table.Say.undo: Undo": "取り消す",
  "site/src/door_table.Say.undo_named: Undo the mark for {name}": "{name}さんの記録を取り消す",
  "site/src/guardian_list.Say.add_guardian: Add a guardian": "保護者を追加",
  "site/src/guardian_list.Say.ask_remove: Remove {name} as a guardian of {child}?": "{name}さんを{child}さんの保護者から外しますか？",
  "site/src/guardian_list.Say.email: Their email": "メールアドレス",
  "site/src/guardian_list.Say.has_account: Has an account": "登録済みの方から選ぶ",
  "site/src/guardian_list.Say.invite: Send invitation": "招待を送信",
  "site/src/guardian_list.Say.invited: Invited": "招待中",
  "site/src/guardian_list.Say.name: Their name": "氏名",
  "site/src/guardian_list.Say.nobody: Nobody can answer for this child yet.": "この生徒について回答できる方がまだいません。",
  "site/src/guardian_list.Say.phone: Their phone": "電話番号",
  "site/src/guardian_list.Say.relation: Relation to the child": "続柄",
  "site/src/guardian_list.Say.remove: Remove": "外す",
  "site/src/guardian_list.Say.remove_detail: They'll no longer see this child's notices or messages, and their answers to open notices will be withdrawn.": "この生徒のお知らせやメッセージは見られなくなり、終了していないお知らせへの回答は取り下げられます。",
  "site/src/guardian_list.Say.remove_named: Remove {name}": "{name}さんを外す",
  "site/src/guardian_list.Say.someone_new: Someone new": "新しく招待する",
  "site/src/history.Say.absent: {name} at reception marked this child absent": "受付の{name}が欠席と記録",
  "site/src/history.Say.answered: {name} answered “{choice}”": "{name}さんが「{choice}」と回答",
  "site/src/history.Say.checked_out: {name} at reception checked this child out as “{choice}”": "受付の{name}が「{choice}」で退出を記録",
  "site/src/history.Say.decided: {name} at reception recorded “{choice}”": "受付の{name}が「{choice}」と記録",
  "site/src/history.Say.decided_with: {name} at reception recorded “{choice}” after speaking with {guardian}": "受付の{name}が{guardian}さんとお話しし、「{choice}」と記録",
  "site/src/history.Say.read: {name} at reception read the messages": "受付の{name}がメッセージを確認",
  "site/src/history.Say.replied: {name} at reception sent a message": "受付の{name}がメッセージを送信",
  "site/src/history.Say.unmarked: {name} at reception undid the mark": "受付の{name}が退出・欠席の記録を取り消し",
  "site/src/history.Say.withdrew: {name} is no longer a guardian, so their answer was withdrawn": "{name}さんが保護者から外れたため、回答を取り下げ",
  "site/src/history.Say.wrote: {name} sent a message": "{name}さんがメッセージを送信",
  "site/src/inbox_screen.Say.no_children: You aren't listed as anyone's guardian. Please ask reception.": "保護者として登録されていません。受付にお問い合わせください。",
  "site/src/inbox_screen.Say.title: Notices": "お知らせ",
  "site/src/inbox_screen.Say.waiting: {count, plural, =0 {Nothing is waiting for you.} one {# reply needs you.} other {# replies need you.}}": "{count, plural, =0 {ご対応が必要なものはありません。} other {ご対応が必要なものが#件あります。}}",
  "site/src/layout.Say.account: Account": "アカウント",
  "site/src/layout.Say.app_name: One Reply": "ひとつの返事",
  "site/src/layout.Say.children: Children": "生徒",
  "site/src/layout.Say.desk: Desk": "受付",
  "site/src/layout.Say.notices: Notices": "お知らせ",
  "site/src/layout.Say.people: People": "利用者",
  "site/src/layout.Say.sign_in_again: Sign in again": "再ログイン",
  "site/src/notice_menu.Say.add_children: Add children": "生徒を追加",
  "site/src/notice_menu.Say.ask_cancel: Cancel “{title}”?": "「{title}」を取り消しますか？",
  "site/src/notice_menu.Say.cancel_detail: Its guardians will be told by mail. This can't be undone.": "保護者にはメールでお伝えします。元に戻すことはできません。",
  "site/src/notice_menu.Say.cancel_notice: Cancel the notice": "お知らせを取り消す",
  "site/src/notice_menu.Say.change: Change": "変更",
  "site/src/notice_menu.Say.keep: Keep it": "そのままにする",
  "site/src/notice_menu.Say.move_deadline: Move the deadline": "回答期限を変更",
  "site/src/notice_menu.Say.remind: Remind those with no answer": "未回答の方に再通知",
  "site/src/notice_menu.Say.reminded: {count, plural, =0 {There was no guardian to mail.} one {Reminded # guardian.} other {Reminded # guardians.}}": "{count, plural, =0 {メールを送れる保護者がいませんでした。} other {保護者#名に再通知しました。}}",
  "site/src/notice_parts.Say.absent: Marked absent at {when}": "{when}に欠席と記録",
  "site/src/notice_parts.Say.agreed: Agreed": "確定",
  "site/src/notice_parts.Say.cancelled: Cancelled": "取り消し済み",
  "site/src/notice_parts.Say.checked_out: Checked out at {when}: {choice}": "{when}に退出：{choice}",
  "site/src/notice_parts.Say.closed: Closed": "終了",
  "site/src/notice_parts.Say.day: {weekday}, {date}": "{date}（{weekday}）",
  "site/src/notice_parts.Say.reply_by: Reply by {when}": "回答期限 {when}",
  "site/src/notice_parts.Say.silent: No answer": "未回答",
  "site/src/notice_parts.Say.today: Today": "本日",
  "site/src/notice_parts.Say.unsettled: Unsettled": "未確定",
  "site/src/notice_parts.Say.was_due: Replies were due {when}": "回答は{when}に締切済み",
  "site/src/own_row.Say.choice_for: {name}: {choice}": "{name}：{choice}",
  "site/src/own_row.Say.chosen_by: Chosen by {names}": "{names}さんが選択",
  "site/src/own_row.Say.decided: Settled by phone. Another answer may make it unsettled again.": "お電話で確定しています。改めて回答すると、未確定に戻ることがあります。",
  "site/src/own_row.Say.differ: The answers differ. Please agree on one, or phone reception.": "回答が分かれています。ご相談のうえ回答をそろえていただくか、受付へお電話ください。",
  "site/src/own_row.Say.is_marked: This can no longer be answered here. To make a change, please phone reception.": "こちらからは回答できません。変更は、受付へお電話ください。",
  "site/src/own_row.Say.message_about: Message about {name}": "{name}さんについてのメッセージ",
  "site/src/own_row.Say.must_phone: The deadline has passed. To answer or make a change, please phone reception.": "回答期限を過ぎました。ご回答や変更は、受付へお電話ください。",
  "site/src/people_screen.Say.actions: Actions": "操作",
  "site/src/people_screen.Say.admin_warning: An admin can demote or disable any other admin, including you.": "管理者は、あなたを含むほかの管理者の役割を下げたり、利用を停止したりできます。",
  "site/src/people_screen.Say.disabled: Disabled": "停止中",
  "site/src/people_screen.Say.email: Email": "メールアドレス",
  "site/src/people_screen.Say.hint: Guardians are invited from their child's page.": "保護者は各生徒のページから招待します。",
  "site/src/people_screen.Say.invite_colleague: Invite a colleague": "職員を招待",
  "site/src/people_screen.Say.name: Name": "氏名",
  "site/src/people_screen.Say.phone: Phone": "電話番号",
  "site/src/people_screen.Say.role: Role": "役割",
  "site/src/people_screen.Say.title: People": "利用者",
  "site/src/person_menu.Say.actions_for: Actions for {email}": "{email}の操作",
  "site/src/person_menu.Say.ask_disable: Disable {name}?": "{name}さんの利用を停止しますか？",
  "site/src/person_menu.Say.ask_role: Change the role of {name} to {role}?": "{name}さんの役割を「{role}」に変更しますか？",
  "site/src/person_menu.Say.ask_withdraw: Withdraw the invitation to {name}?": "{name}さんへの招待を取り消しますか？",
  "site/src/person_menu.Say.disable: Disable": "利用を停止",
  "site/src/person_menu.Say.disable_detail: They'll be signed out and removed as a guardian, and their answers to open notices will be withdrawn.": "ログアウトされ、保護者の登録も外れます。終了していないお知らせへの回答は取り下げられます。",
  "site/src/person_menu.Say.dropped: These invitations have dropped to the guardian role: {invitees}. You can give each role again.": "次の招待の役割を保護者に変更しました：{invitees}。必要に応じて、役割を付け直せます。",
  "site/src/person_menu.Say.edit_contact: Edit name and phone": "氏名と電話番号を編集",
  "site/src/person_menu.Say.enable: Enable": "利用を再開",
  "site/src/person_menu.Say.give_role: Change role to {role}": "役割を「{role}」に変更",
  "site/src/person_menu.Say.invite_again: Send the invitation again": "招待を再送",
  "site/src/person_menu.Say.invited_again: A new invitation is on its way.": "招待を再送しました。",
  "site/src/person_menu.Say.invitee: {name} ({email})": "{name}（{email}）",
  "site/src/person_menu.Say.name: Name": "氏名",
  "site/src/person_menu.Say.phone: Phone": "電話番号",
  "site/src/person_menu.Say.role_detail: Reception and admins can see every child.": "受付と管理者は、すべての生徒の情報を見ることができます。",
  "site/src/person_menu.Say.withdraw: Withdraw the invitation": "招待を取り消す",
  "site/src/person_menu.Say.withdraw_detail: They'll be removed as a guardian, and their answers to open notices will be withdrawn.": "保護者の登録も外れます。終了していないお知らせへの回答は取り下げられます。",
  "site/src/reset_screens.Say.back: Back": "戻る",
  "site/src/reset_screens.Say.choose: Choose a password": "パスワードの設定",
  "site/src/reset_screens.Say.email: Email": "メールアドレス",
  "site/src/reset_screens.Say.forgot: Forgot your password?": "パスワードをお忘れの方",
  "site/src/reset_screens.Say.is_set: Your password has been set.": "パスワードを設定しました。",
  "site/src/reset_screens.Say.new_link: Get a new link": "新しいリンクを受け取る",
  "site/src/reset_screens.Say.password: Password": "パスワード",
  "site/src/reset_screens.Say.send_link: Send a link": "リンクを送信",
  "site/src/reset_screens.Say.sent: If that address has an account, a link is on its way. We send at most one every ten minutes. If your invitation has expired, ask to be invited again.": "ご登録のあるアドレスであれば、リンクをお送りしました。送信は10分に1回までです。招待の期限が切れた場合は、受付に再送をご依頼ください。",
  "site/src/reset_screens.Say.set_password: Set password": "パスワードを設定",
  "site/src/reset_screens.Say.sign_in: Sign in with it": "ログインへ進む",
  "site/src/row_parts.Say.no_answer: Hasn't answered": "未回答",
  "site/src/row_parts.Say.no_guardian: This child has no guardian here.": "この生徒には保護者が登録されていません。",
  "site/src/row_parts.Say.phoned: By phone: {choice}": "電話：{choice}",
  "site/src/row_parts.Say.read_about: Read the message about {name}": "{name}さんについてのメッセージを読む",
  "site/src/row_parts.Say.unread: Unread": "未読",
  "site/src/row_parts.Say.unread_about: Unread messages about": "未読メッセージ：",
  "site/src/sign_in.Say.about: Notices from the school, which any of a child's guardians can answer.": "塾からのお知らせに、保護者のどなたからでもご回答いただけます。",
  "site/src/sign_in.Say.app_name: One Reply for Each Child": "お子さまひとりに、ひとつの返事",
  "site/src/sign_in.Say.as_visitor: Continue as a visitor": "ログインせずに続ける",
  "site/src/sign_in.Say.email: Email": "メールアドレス",
  "site/src/sign_in.Say.ended: Your session has ended.": "ログインの有効期限が切れました。",
  "site/src/sign_in.Say.new_here: New here? Ask reception to invite you.": "はじめての方は、受付に招待をご依頼ください。",
  "site/src/sign_in.Say.sign_in: Sign in": "ログイン",
  "site/src/taps.Say.not_recorded: The buttons had just moved, so your last tap wasn't recorded.": "ボタンの位置が動いた直後だったため、最後のタップは記録されていません。",
  "site/src/words.Say.admin: Admin": "管理者",
  "site/src/words.Say.cancel: Cancel": "キャンセル",
  "site/src/words.Say.father: Father": "父",
  "site/src/words.Say.grandparent: Grandparent": "祖父母",
  "site/src/words.Say.guardian: Guardian": "保護者",
  "site/src/words.Say.mother: Mother": "母",
  "site/src/words.Say.other: Other guardian": "その他の保護者",
  "site/src/words.Say.reception: Reception": "受付",
  "site/src/words.Say.save: Save": "保存",
  "site/src/words.Say.saved: Saved.": "保存しました。",
  "text: (what you haven't saved will be lost)": "（保存していない内容は失われます）",
  "text: A change made by the previous account may or may not have been saved.": "前のアカウントで行った変更は、保存されたかどうか確認できません。",
  "text: A change wasn't kept, because its item has been closed, replaced or removed.": "対象が終了、変更または削除されたため、変更は保存されませんでした。",
  "text: A child is listed twice.": "同じ生徒が重複しています。",
  "text: A password has to be 1 to 4,096 bytes.": "パスワードは1〜4,096バイトで入力してください。",
  "text: A reminder was sent less than ten minutes ago.": "10分以内に再通知を送ったばかりです。",
  "text: A service that this site needs isn't available. Please try again.": "必要なサービスを利用できません。もう一度お試しください。",
  "text: Added": "追加しました",
  "text: Cancel": "キャンセル",
  "text: Children aren't checked out on this notice.": "このお知らせでは退出を記録しません。",
  "text: Children can only be marked on the notice's day.": "退出・欠席は、対象の日にだけ記録できます。",
  "text: Choose a day within 366 days of today.": "今日から366日以内の日付を選んでください。",
  "text: Choose at least one child.": "生徒を1名以上選んでください。",
  "text: Choose one of the options.": "候補から選んでください。",
  "text: Dismiss": "閉じる",
  "text: Done": "完了",
  "text: Editing": "編集中",
  "text: Enter a class of up to 40 characters.": "クラスを40文字以内で入力してください。",
  "text: Enter a date.": "日付を入力してください。",
  "text: Enter a message of up to 1,000 characters.": "メッセージを1,000文字以内で入力してください。",
  "text: Enter a name of up to 100 characters.": "氏名を100文字以内で入力してください。",
  "text: Enter a time.": "時刻を入力してください。",
  "text: Enter a title of up to 100 characters.": "件名を100文字以内で入力してください。",
  "text: Enter a whole number.": "整数を入力してください。",
  "text: Enter the year in full.": "年は4桁で入力してください。",
  "text: Give from two to six choices.": "選択肢は2〜6個にしてください。",
  "text: Guardians can no longer answer. Move the deadline first.": "回答期限を過ぎています。先に期限を変更してください。",
  "text: It will keep trying.": "再試行を続けます。",
  "text: Keep each choice to 60 characters.": "選択肢はそれぞれ60文字以内で入力してください。",
  "text: Keep mine": "自分の入力を残す",
  "text: Keep the note to 500 characters.": "メモは500文字以内で入力してください。",
  "text: Keep the notice to 4,000 characters.": "本文は4,000文字以内で入力してください。",
  "text: Keep the phone number to 30 characters.": "電話番号は30文字以内で入力してください。",
  "text: Keep the reading to 100 characters.": "ふりがなは100文字以内で入力してください。",
  "text: No matches": "該当なし",
  "text: Nothing was recorded, since the person you spoke with isn't {name}'s guardian.": "お話しした相手は{name}さんの保護者ではないため、どの生徒にも記録しませんでした。",
  "text: Nothing was recorded, since {name} has a mark. Untick them, or undo it on the door list.": "{name}さんは退出または欠席と記録されているため、どの生徒にも記録しませんでした。チェックを外すか、退出リストで取り消してください。",
  "text: Notifications": "通知",
  "text: OK": "OK",
  "text: Part of it may have been done, so please check.": "一部が処理された可能性がありますので、ご確認ください。",
  "text: Part of this form may not have loaded. Continue anyway?": "フォームの一部が読み込まれていない可能性があります。続けますか？",
  "text: Please sign in.": "ログインしてください。",
  "text: Reception has cancelled this notice.": "このお知らせは受付が取り消しました。",
  "text: Reload": "再読み込み",
  "text: Remove": "外す",
  "text: Removed": "外しました",
  "text: Replies can't be due after the notice's day.": "回答期限は、対象の日より後にできません。",
  "text: Sign in again first.": "先にもう一度ログインしてください。",
  "text: Signing out. Please keep this page open while your changes are sent.": "ログアウトしています。変更の送信が終わるまで、このページを閉じないでください。",
  "text: Some changes haven't been saved. Sign out anyway?": "保存されていない変更があります。ログアウトしますか？",
  "text: Some of what you typed was missed while the form was busy. Please check the form before you send it.": "処理中だったため、入力の一部が反映されていません。送信前にご確認ください。",
  "text: Something has been recorded for this child since you looked. Please check it, and answer again.": "表示した後に新しい記録がありました。ご確認のうえ、もう一度ご回答ください。",
  "text: Something new has come in about this child. Please read it, and try again.": "この生徒について新しい回答やメッセージがあります。ご確認のうえ、もう一度お試しください。",
  "text: Something new has come in about {name}. Please read it, and try again.": "{name}さんについて新しい回答やメッセージがあります。ご確認のうえ、もう一度お試しください。",
  "text: Something wasn't saved, because you were being signed in or out. Please try again.": "ログインまたはログアウトの途中だったため、保存されなかった内容があります。もう一度お試しください。",
  "text: Something went wrong.": "問題が発生しました。",
  "text: Suggestions": "候補",
  "text: That account has been disabled.": "このアカウントは停止されています。",
  "text: That account is disabled.": "このアカウントは停止中です。",
  "text: That account needs a code to sign in, and this page can't take one.": "このアカウントのログインにはコードが必要ですが、このページでは入力できません。",
  "text: That address already has an account.": "このアドレスは登録済みです。",
  "text: That address already has an account. Choose it by name.": "このアドレスは登録済みです。「登録済みの方から選ぶ」をお使いください。",
  "text: That changed just as you pressed it, so nothing was done. Please check it and press again.": "押す直前に内容が変わったため、何も行われませんでした。ご確認のうえ、もう一度押してください。",
  "text: That could be two numbers. Write {whole} or {decimal}.": "2通りに読める数値です。{whole}または{decimal}と入力してください。",
  "text: That day has passed.": "その日付は過ぎています。",
  "text: That deadline has passed.": "その期限は過ぎています。",
  "text: That didn't get through, and wasn't saved. Please try again.": "送信できず、保存されませんでした。もう一度お試しください。",
  "text: That didn't go through, because this has changed since you saw it. Please check it and try again.": "表示した後に内容が変わったため、処理されませんでした。ご確認のうえ、もう一度お試しください。",
  "text: That email address already has an account. If it's yours, sign in.": "このメールアドレスは登録済みです。ご本人であればログインしてください。",
  "text: That isn't a valid email address.": "メールアドレスが正しくありません。",
  "text: That isn't a valid name or email address.": "名前またはメールアドレスが正しくありません。",
  "text: That isn't one of the choices.": "その選択肢はありません。",
  "text: That isn't your current password.": "現在のパスワードが違います。",
  "text: That isn't your password.": "パスワードが違います。",
  "text: That name or email address already has an account.": "この名前またはメールアドレスは登録済みです。",
  "text: That name or email address already has an account. If it's yours, sign in.": "この名前またはメールアドレスは登録済みです。ご本人であればログインしてください。",
  "text: That password is too common.": "よく使われるパスワードのため、設定できません。",
  "text: That was saved, but the server's reply was lost. Please reload the page.": "保存しましたが、サーバーの応答を受け取れませんでした。再読み込みしてください。",
  "text: That was saved, but this page couldn't be brought up to date. {reason}": "保存しましたが、ページを最新の状態にできませんでした。{reason}",
  "text: That was saved, but this page is out of date. Please reload it.": "保存しましたが、ページが古くなっています。再読み込みしてください。",
  "text: That was the same as your earlier try, so it's been saved only once.": "先ほどと同じ操作のため、1回だけ保存しました。",
  "text: That wasn't saved, because the server can't be reached. Please try again.": "サーバーに接続できず、保存されませんでした。もう一度お試しください。",
  "text: That wasn't saved, because this has changed since you opened it. Please check it and try again.": "開いた後に内容が変わったため、保存されませんでした。ご確認のうえ、もう一度お試しください。",
  "text: The change that this page was checking on was saved after all.": "確認していた変更は保存されていました。",
  "text: The deadline has passed. Please phone reception.": "回答期限を過ぎました。受付へお電話ください。",
  "text: The form was busy, so it didn't take what you typed: “{text}”": "処理中だったため、次の入力は反映されませんでした：「{text}」",
  "text: The form was busy, so your last press didn't count.": "処理中だったため、最後の操作は反映されませんでした。",
  "text: The password is too long. It can be at most {count} bytes.": "パスワードが長すぎます。{count}バイト以内にしてください。",
  "text: The password is too long. It can have at most {count} characters.": "パスワードが長すぎます。{count}文字以内にしてください。",
  "text: The password is too short. It needs at least {count} characters.": "パスワードが短すぎます。{count}文字以上にしてください。",
  "text: The server can't be reached. Please try again.": "サーバーに接続できません。もう一度お試しください。",
  "text: The server didn't answer. Please try again.": "サーバーが応答しませんでした。もう一度お試しください。",
  "text: The server isn't answering, so your change may not have been saved. This page will keep checking.": "サーバーが応答しないため、変更が保存されていない可能性があります。確認を続けます。",
  "text: The server refused that.": "この操作は受け付けられませんでした。",
  "text: The server refused to sign you out, so you may still be signed in.": "サーバーがログアウトを受け付けなかったため、ログインしたままの可能性があります。",
  "text: There have been too many attempts. Try again later.": "試行回数が多すぎます。しばらくしてからお試しください。",
  "text: There have been too many tries. Please wait a while, and try again.": "試行回数が多すぎます。しばらくしてから、もう一度お試しください。",
  "text: There's an unread message about this child. Please read it first.": "この生徒について未読のメッセージがあります。先にご確認ください。",
  "text: There's nothing at this address.": "ページが見つかりません。",
  "text: They're no longer this child's guardian.": "その方は、この生徒の保護者ではなくなりました。",
  "text: This browser is too old for this page, so parts of it may not work.": "お使いのブラウザーが古いため、一部の機能が動かないことがあります。",
  "text: This changed to “{text}” while you were editing.": "編集中に「{text}」へ変更されました。",
  "text: This changed while you were editing.": "編集中に内容が変更されました。",
  "text: This child already has a mark.": "この生徒は、すでに退出または欠席と記録されています。",
  "text: This child has a mark. Undo it on the door list first.": "この生徒は退出または欠席と記録されています。先に退出リストで取り消してください。",
  "text: This child has no mark to undo.": "この生徒には、取り消せる記録がありません。",
  "text: This child isn't settled on that choice. Record a decision first.": "この生徒は、その選択肢で確定していません。先に決定を記録してください。",
  "text: This form hasn't finished loading. Please try again.": "フォームの読み込みが終わっていません。もう一度お試しください。",
  "text: This is required.": "この項目は必須です。",
  "text: This isn't valid.": "入力が正しくありません。",
  "text: This link has been used or has expired.": "このリンクは使用済みか、期限が切れています。",
  "text: This may or may not have been saved. Please check.": "保存されたかどうか分かりません。ご確認ください。",
  "text: This notice is closed, since its day has passed.": "対象の日を過ぎたため、このお知らせは終了しました。",
  "text: This page changed as it loaded, so nothing was done. Please try again.": "読み込み中にページが変わったため、何も行われませんでした。もう一度お試しください。",
  "text: This page changed before you could answer “{text}”": "「{text}」に答える前に、ページが変わりました",
  "text: This page couldn't be brought up to date. It will keep trying.": "ページを最新の状態にできませんでした。再試行を続けます。",
  "text: This page did not load fully.": "ページを完全に読み込めませんでした。",
  "text: This page has changed, and your text may not have been saved. You had typed: “{text}”": "ページが変わったため、入力が保存されていない可能性があります。入力内容：「{text}」",
  "text: This page is out of date. Please reload it.": "ページが古くなっています。再読み込みしてください。",
  "text: This site can't send email yet.": "メールの送信がまだ設定されていません。",
  "text: This site has no room to save that. Please try again later.": "保存する容量がありません。しばらくしてからお試しください。",
  "text: Those details don't match an account.": "メールアドレスまたはパスワードが違います。",
  "text: Two of the choices are the same.": "同じ選択肢が2つあります。",
  "text: Use theirs": "相手の変更を使う",
  "text: Waiting for the server. Please keep this page open.": "サーバーの応答を待っています。このページを閉じないでください。",
  "text: What you had typed here has been put back.": "入力途中の内容を復元しました。",
  "text: You aren't allowed to do that.": "この操作を行う権限がありません。",
  "text: You aren't listed as this child's guardian. Please ask reception.": "このお子さまの保護者として登録されていません。受付にお問い合わせください。",
  "text: You don't have enough storage left for that.": "保存容量が足りません。",
  "text: You sign in with your organization's account, so you can't add another way to sign in.": "組織のアカウントでログインしているため、ほかのログイン方法は追加できません。",
  "text: You're signed in now. Please try again.": "ログインしました。もう一度お試しください。",
  "text: You're signed out on this device. Waiting for the server.": "この端末ではログアウトしました。サーバーの応答を待っています。",
  "text: You've sent too many of these for this notice. Please phone reception.": "このお知らせで送信できる回数を超えました。受付へお電話ください。",
  "text: Your child has been checked out. Please phone reception.": "お子さまはすでに退出しました。受付へお電話ください。",
  "text: Your child has been marked absent. Please phone reception.": "お子さまは欠席と記録されています。受付へお電話ください。",
  "text: Your earlier try may have been saved, so this one wasn't sent. Please check, and try again if you still need to.": "先ほどの操作が保存されている可能性があるため、今回は送信しませんでした。ご確認のうえ、必要であればもう一度お試しください。",
  "text: Your earlier try was saved, so this one wasn't sent. Please check.": "先ほどの操作が保存済みのため、今回は送信しませんでした。ご確認ください。",
  "text: Your last change may not have been saved before you left. Please check.": "ページを離れる前の変更が保存されていない可能性があります。ご確認ください。",
  "text: Your last change wasn't saved before you left.": "ページを離れる前の変更は保存されませんでした。",
  "text: {name} has left the school.": "{name}さんは退塾済みです。",
  "text: {reason} An earlier try may have been saved, so please check.": "{reason}先ほどの操作が保存されている可能性がありますので、ご確認ください。"
}
