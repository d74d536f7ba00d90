// What I type isn't lost, and a form never changes another closure's files.
import file_details
import io
import server/scenarios {
  HostProcess, becomes_true, read_file, run_command, set_disk_fault, start_command, wait,
  write_file,
}
import ./closure_folder
import ./draft { Draft }
import ./main {
  close_form, files_in, in_office, notices, open_closure, open_form, plain_facts, press,
  saved_draft, screen, take_reply, write_draft, write_reply,
}
import ./samples {
  answered_draft, other_row, place_row, plain_draft, plain_short_notices, reason_row,
  untranslated_draft,
}
import /test/keyboard { backspace, interrupt, publish_keys, quit, review, text_key }

test "a draft from before there were answers still opens" with scenarios {
  in_office(() => {
    write_file(
      "closure/draft.json",
      """
        \{"reference": "T1", "streets": "Love Lane", "town": "Bangor", "start_date": "5/4/2027",
         "end_date": "9/4/2027", "start_time": "", "end_time": "", "diversions": "", "phone": "",
         "reason": \{"text": \{"welsh": "Nwy", "english": "Gas"},
                    "reviewed": \{"welsh": "Nwy", "english": "Gas"}}}
        """,
    )
    press(open_form(), publish_keys, "in issue-1")
    expect notices(1)[0].ends_with("Rheswm: Nwy\n")
  })
}

test "a damaged draft is left alone" with scenarios {
  in_office(() => {
    write_file("closure/draft.json", "shopping list")
    outcome = run_command("closure")
    expect outcome.exit_code == 1 and outcome.stderr.contains("the draft is damaged")
    expect read_file("closure/draft.json") == "shopping list"
  })
}

test "what was typed survives Ctrl-C, SIGTERM and, a second later, a kill" with scenarios {
  in_office(() => {
    first = open_form()
    first.type_text("un{interrupt}")
    expect first.wait_for_exit(5s) == 130

    second = open_form()
    press(second, " dau", "un dau")
    second.signal(:term)
    _ = second.wait_for_exit(5s)

    third = open_form()
    press(third, " tri", "un dau tri")
    wait(1s)
    third.signal(:kill)
    _ = third.wait_for_exit(5s)
    press(open_form(), "", "un dau tri")
  })
}

test "a full disk is reported, and the draft is saved once there's room" with scenarios {
  in_office(() => {
    form = open_form()
    set_disk_fault(:full)
    press(form, "Nwy", "Not saved")
    set_disk_fault(:ok)
    expect becomes_true(2s, () => not screen(form).contains("Not saved"))
    expect read_file("closure/draft.json") is some(saved) and saved.contains("Nwy")
  })
}

test "a draft that can't be saved at the end is printed" with scenarios {
  in_office(() => {
    form = open_form()
    set_disk_fault(:full)
    form.type_text("Nwy" + quit)
    expect form.wait_for_exit(5s) == 1 and form.terminal_output().contains(`"reference": "Nwy"`)
  })
}

fn has_printed(form: HostProcess, shown: Draft) -> Bool {
  form.terminal_output().replace("\r\n", "\n").contains(closure_folder.draft_json(shown))
}

test "my edits outlast an older draft that's put back, or a deleted one" with scenarios {
  in_office(() => {
    form = open_form()
    press(form, plain_facts, "Ready to publish")
    older = saved_draft()
    press(
      form,
      "{backspace.repeat(8)}16/4/2027{text_key}Gwaith nwy\tGas works{review}y",
      "● reviewed",
    )
    wait(2s)
    if each(true, false) { write_draft(older) } else { io.remove("closure/draft.json") }

    close_form(form)

    press(open_form(), publish_keys, "in issue-1")
    expect notices(1)[0].contains("tan ddydd Gwener 16 Ebrill 2027")
    expect notices(1)[0].contains("Rheswm: Gwaith nwy")
  })
}

type Mishap =
  | older_draft
  | damaged_draft
  | no_draft
  | folder_for_draft
  | renamed
  | deleted
  | full_disk

test "whatever befalls a saved draft, and however the form ends, it's saved or printed"
    with scenarios {
  in_office(() => {
    form = open_closure(plain_draft())
    press(form, each("", "4"), "T1")
    shown = saved_draft()
    mishap = each(Mishap.all)
    if mishap is not :renamed { io.remove("closure/draft.json") }
    match mishap {
      :older_draft => write_draft(Draft {})
      :damaged_draft => write_file("closure/draft.json", "shopping list")
      :no_draft => {}
      :folder_for_draft => io.make_folders("closure/draft.json")
      :renamed => io.rename("closure", "love-lane")
      :deleted => io.remove_tree("closure")
      :full_disk => set_disk_fault(:full)
    }

    if each<Text?>(quit, interrupt, none) is some(key) {
      form.type_text(key)
    } else {
      form.signal(:term)
    }

    expect form.wait_for_exit(5s) is not none
    can_save = mishap is not :folder_for_draft | :deleted | :full_disk
    expect has_printed(form, shown) == not can_save
    folder = if mishap is :renamed { "love-lane" } else { "closure" }
    if can_save {
      expect read_file("{folder}/draft.json") == closure_folder.draft_json(shown)
    }
  })
}

test "two officers can't have one closure open" with scenarios {
  in_office(() => {
    first = open_form()
    second = start_command("closure", has_terminal: true)
    press(first, "Nwy", "Nwy")
    expect second.wait_for_exit(5s) == 1 and screen(second).contains("open in another form")
    close_form(first)
    press(open_form(), "", "Nwy")
  })
}

const mold_facts = "T2\rHigh Street\rMold\r3/5/2027\r7/5/2027"

// Publishes T2 from a second form, and returns the files that it leaves.
fn publish_another_closure(is_left_open: Bool) -> Map<Text, List<u8>> {
  second = open_form()
  press(second, "{mold_facts}{publish_keys}", "in issue-1")
  if is_left_open { wait(1s) } else { close_form(second) }
  expect files_in("closure").size == 7
  files_in("closure")
}

test "a form follows its folder to a new name, and spares the closure at the old one"
    with scenarios {
  in_office(() => {
    first = open_form()
    press(first, "T1\rLove Lane\rBangor\r5/4/2027\r", "Monday 5 April")
    io.rename("closure", "love-lane")
    others = publish_another_closure(is_left_open: each(true, false))

    first.type_text("9/4/2027{publish_keys}")
    close_form(first)
    expect files_in("closure") == others
    expect read_file("love-lane/draft.json") == closure_folder.draft_json(plain_draft())
    expect read_file("love-lane/issue-1/short-welsh.txt") == plain_short_notices[0]
  })
}

test "a form whose folder is deleted says so, publishes nothing and prints its draft"
    with scenarios {
  in_office(() => {
    first = open_form()
    press(first, "T1\rLove Lane\rBangor\r5/4/2027\r", "Monday 5 April")
    io.remove_tree("closure")
    others = publish_another_closure(is_left_open: each(true, false))

    press(first, "9/4/2027", "Not saved")
    press(first, publish_keys, "Publishing failed")
    first.type_text(quit)
    expect first.wait_for_exit(5s) == 1 and has_printed(first, plain_draft())
    expect files_in("closure") == others
  })
}

test "the reply is read from the form's own folder, under its new name" with scenarios {
  in_office(() => {
    form = open_closure(untranslated_draft())
    write_reply([reason_row, place_row])
    io.rename("closure", "love-lane")
    write_reply([other_row])
    take_reply(form, "2 of 2 rows", 2)
    close_form(form)
    expect read_file("love-lane/draft.json") == closure_folder.draft_json(answered_draft())
  })
}

test "a closure whose draft is a link to another's doesn't open" with scenarios {
  in_office(() => {
    close_form(open_closure(plain_draft()))
    others = files_in("closure")
    io.make_folders("b")
    file_details.make_symlink("../closure/draft.json", "b/draft.json")
    form = start_command("b", has_terminal: true)
    expect form.wait_for_exit(5s) == 1 and screen(form).contains("can't read the draft")
    expect files_in("closure") == others and io.list_names("b") == ["draft.json"]
  })
}
