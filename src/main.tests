// These tests run the real main on a simulated machine, where waiting takes no time.
import extra/tui
import server/scenarios {
  HostProcess, becomes_true, read_file, run_command, set_disk_fault, start_command, wait,
  write_file,
}

import ./bilingual { Pair }
import ./samples

const next_page = "\x14"         // Ctrl-T
const text_page = "\x1bOQ"       // F2
const publish_keys = "\x1bORpy"  // F3, p and y
const quit = "\x11"              // Ctrl-Q
const escape = "\x1b"
const review = "\x12"  // Ctrl-R

fn in_office(scene: fn()) {
  scenarios.run(main, autostart: false, () => {
    for (name, contents) in samples.table_files { write_file("tables/{name}", contents) }
    scene()
  })
}

fn screen(form: HostProcess) -> Text {
  var pane = tui.Pane.new(80, 24, 0)
  _ = pane.push(form.terminal_output().bytes)
  pane.frame(0).text()
}

// Types the keys, and waits for the screen to show the text.
fn press(form: HostProcess, keys: Str, expected: Str) {
  form.type_text(keys)
  expect becomes_true(2s, () => screen(form).contains(expected))
}

fn open_form() -> HostProcess {
  form = start_command("closure", has_terminal: true)
  press(form, "", "quit")
  form
}

fn close_form(form: HostProcess) {
  form.type_text(quit)
  expect form.wait_for_exit(5s) == 0
}

fn save_sample_draft() {
  write_file("closure/draft.json", closure_folder.draft_json(samples.sample_draft()))
}

fn notices(issue: Int) -> List<Text> {
  ["welsh", "english"].filter_map(language => read_file("closure/issue-{issue}/{language}.txt"))
}

test "each change is published as a new issue, once it's reviewed" with scenarios {
  in_office(() => {
    form = open_form()
    press(form, "T1\rHigh Street\rRuthin\r5/4/2027\r9/4/2027{publish_keys}", "in issue-1")
    first = notices(1)
    expect first is [welsh, english]
      and welsh.contains("ar y Stryd Fawr yn Rhuthun.\n\nBydd")
      and english.contains("on High Street in Ruthin.\n\nThe")
    press(form, publish_keys, "Nothing has changed since issue-1")

    press(form, "{text_page}Nwy\tGas{publish_keys}", "need a review")
    expect notices(2) == []
    press(form, "{text_page}{review}y{publish_keys}", "in issue-2")
    expect notices(2) is [cy, en]
      and cy.ends_with("Rheswm: Nwy\n")
      and en.ends_with("Reason: Gas\n")
    expect notices(1) == first
  })
}

test "Escape closes the question, and records no review" with scenarios {
  in_office(() => {
    form = open_form()
    press(form, "T1\rLove Lane\rBangor\r5/4/2027\r9/4/2027", "Ready to publish")
    press(form, "{text_page}\t\t\t\tGwaith nwy.\tGas works.{review}", "say the same?")
    form.type_text(escape)
    expect becomes_true(2s, () => not screen(form).contains("say the same?"))
    expect screen(form).contains("need a review")
    press(form, "\x1bORp", "Nothing can be published")
    form.type_text("y")
    close_form(form)
    expect notices(1) == []
  })
}

test "Escape closes the question, and publishes nothing" with scenarios {
  in_office(() => {
    form = open_form()
    press(form, "T1\rLove Lane\rBangor\r5/4/2027\r9/4/2027\x1bORp", "Publish both notices")
    form.type_text(escape)
    expect becomes_true(2s, () => not screen(form).contains("Publish both notices"))
    close_form(form)
    expect notices(1) == []
  })
}

test "a passage that's edited in the saved file is stale too" with scenarios {
  in_office(() => {
    saved = closure_folder.draft_json(samples.sample_draft())
    (start, some(rest)) = saved.cut_text("Gas") else panic("the sample's reason is gas works")
    write_file("closure/draft.json", "{start}Water{rest}")
    press(open_form(), publish_keys, "the Welsh is stale")
    expect notices(1) == []
  })
}

test "the same times are reviewed, and published as they were typed" with scenarios {
  in_office(() => {
    (welsh, english) = ("Dim mynediad rhwng 9am a 5pm.", "No access between 9am and 5pm.")
    form = open_form()
    press(form, "T1\rLove Lane\rBangor\r5/4/2027\r9/4/2027", "Ready to publish")
    press(form, "{text_page}\t\t{welsh}\t{english}", english)
    expect not screen(form).contains("only the")
    press(form, "{review}y{publish_keys}", "in issue-1")
    expect notices(1) is [cy, en]
      and cy.ends_with("Mynediad: {welsh}\n")
      and en.ends_with("Access: {english}\n")
  })
}

test "a saved review doesn't excuse times that are twelve hours apart" with scenarios {
  in_office(() => {
    var saved = samples.sample_draft()
    saved.access = samples.reviewed("Ar gau tan 9am.", "Closed until 9 p.m.")
    write_file("closure/draft.json", closure_folder.draft_json(saved))
    form = open_form()
    press(form, publish_keys, "only the Welsh has '9am'; only the English has '9 p.m.'")
    close_form(form)
    expect notices(1) == []
    expect read_file("closure/for-translator.txt") is some(list)
      and list.contains("1. Access: only the Welsh has '9am'; only the English has '9 p.m.'")
  })
}

test "a saved review doesn't excuse a night closure beside a day one" with scenarios {
  in_office(() => {
    var saved = samples.sample_draft()
    saved.other = samples.reviewed("Ar gau o 8yh tan 8yb.", "Closed from 8am to 8pm.")
    write_file("closure/draft.json", closure_folder.draft_json(saved))
    form = open_form()
    press(form, publish_keys, "the times are in a different order")
    close_form(form)
    expect notices(1) == []
    expect read_file("closure/for-translator.txt") is some(list)
      and list.contains("1. Other information: the times are in a different order")
  })
}

test "a saved phone with words opens whole, and blocks publication" with scenarios {
  in_office(() => {
    phone = each("01248 123456 (office hours)", "01248 123456 ext 22")
    saved = closure_folder.draft_json(Draft { ..samples.sample_draft(), phone })
    write_file("closure/draft.json", saved)
    form = open_form()
    press(form, "", phone)
    expect screen(form).contains("words belong in Other information")
    press(form, publish_keys, "Before publishing")
    expect screen(form).contains("words belong in Other information")
    close_form(form)
    expect notices(1) == [] and read_file("closure/draft.json") == saved
  })
}

test "if the disk fails at any point, both notices appear or neither does" with scenarios {
  in_office(() => {
    save_sample_draft()
    form = open_form()
    set_disk_fault(:error_after(each(0..16)), optional: true)
    press(form, publish_keys, "Publish")
    wait(1s)
    expect notices(1).size == 2 or (notices(1) == [] and screen(form).contains("Publishing failed"))

    set_disk_fault(:ok)
    press(form, publish_keys, "issue-1.")
    expect notices(1).size == 2 and notices(2) == []
  })
}

test "the translator's list follows the draft and the tables" with scenarios {
  in_office(() => {
    first = open_form()
    first.type_text("T1\rPool Street")
    close_form(first)
    expect read_file("closure/for-translator.txt") is some(list) and list.contains("'Pool Street'")

    write_file("tables/places.csv", "english,welsh\nPool Street,Stryd y Llyn\n")
    close_form(open_form())
    expect read_file("closure/for-translator.txt") is some(later)
      and later.contains("Nothing needs")
  })
}

test "the translator's sheet follows the draft" with scenarios {
  in_office(() => {
    form = open_form()
    form.type_text("T1\rPool Street")
    wait(1s)
    expect read_file("closure/for-translator.csv")
      == "\u{feff}{samples.headings}\r\nT1,place,Pool Street,Pool Street,,,\r\n"
  })
}

test "a closure's own place is published from its draft" with scenarios {
  in_office(() => {
    var saved = Draft { ..samples.sample_draft(), streets: "Pool Street" }
    saved.own_places["pool street"] = OwnPlace {
      name: Pair { english: "Pool Street", welsh: "Pen y Llyn" },
    }

    write_file("closure/draft.json", closure_folder.draft_json(saved))
    press(open_form(), publish_keys, "in issue-1")
    expect notices(1)[0].contains("ar Ben y Llyn ym Mangor")
  })
}

test "a draft from before there were answers still opens" with scenarios {
  in_office(() => {
    write_file(
      "closure/draft.json",
      """
        \{"reference": "T1", "streets": "Love Lane", "town": "Bangor", "start_date": "5/4/2027",
         "end_date": "9/4/2027", "start_time": "", "end_time": "", "diversions": "", "phone": "",
         "reason": \{"text": \{"welsh": "Nwy", "english": "Gas"},
                    "reviewed": \{"welsh": "Nwy", "english": "Gas"}}}
        """,
    )
    press(open_form(), publish_keys, "in issue-1")
    expect notices(1)[0].ends_with("Rheswm: Nwy\n")
  })
}

test "a stale passage is still stale after a restart" with scenarios {
  in_office(() => {
    first = open_form()
    press(first, "{next_page}Nwy\tGas{review}y works", "the Welsh is stale")
    close_form(first)
    press(open_form(), next_page, "the Welsh is stale")
  })
}

test "what was typed survives Ctrl-C, SIGTERM and, a second later, a kill" with scenarios {
  in_office(() => {
    first = open_form()
    first.type_text("un\x03")
    expect first.wait_for_exit(5s) == 130

    second = open_form()
    press(second, " dau", "un dau")
    second.signal(:term)
    _ = second.wait_for_exit(5s)

    third = open_form()
    press(third, " tri", "un dau tri")
    wait(1s)
    third.signal(:kill)
    _ = third.wait_for_exit(5s)
    press(open_form(), "", "un dau tri")
  })
}

test "two officers can't have one closure open" with scenarios {
  in_office(() => {
    first = open_form()
    second = start_command("closure", has_terminal: true)
    press(first, "Nwy", "Nwy")
    expect second.wait_for_exit(5s) == 1 and screen(second).contains("open in another form")
    close_form(first)
    press(open_form(), "", "Nwy")
  })
}

test "a full disk is reported, and the draft is saved once there's room" with scenarios {
  in_office(() => {
    form = open_form()
    set_disk_fault(:full)
    press(form, "Nwy", "Not saved")
    set_disk_fault(:ok)
    expect becomes_true(2s, () => not screen(form).contains("Not saved"))
    expect read_file("closure/draft.json") is some(saved) and saved.contains("Nwy")
  })
}

test "a draft that can't be saved at the end is printed" with scenarios {
  in_office(() => {
    form = open_form()
    set_disk_fault(:full)
    form.type_text("Nwy" + quit)
    expect form.wait_for_exit(5s) == 1 and form.terminal_output().contains(`"reference": "Nwy"`)
  })
}

test "a damaged draft is left alone" with scenarios {
  in_office(() => {
    write_file("closure/draft.json", "shopping list")
    outcome = run_command("closure")
    expect outcome.exit_code == 1 and outcome.stderr.contains("the draft is damaged")
    expect read_file("closure/draft.json") == "shopping list"
  })
}

test "a table that's missing or wrong is named" with scenarios {
  in_office(() => {
    expect run_command("closure --tables elsewhere").stderr.contains("elsewhere/mutations.csv")
    write_file("tables/places.csv", "english,welsh\nBala,\n")
    expect run_command("closure") == scenarios.CommandResult {
      exit_code: 1,
      stderr: "notice: \"places.csv\": line 2: a name is blank\n",
    }
  })
}

test "it says so if there's no terminal" with scenarios {
  in_office(() => {
    outcome = run_command("closure")
    expect outcome.exit_code == 1 and outcome.stderr.contains("can't use the terminal")
  })
}
