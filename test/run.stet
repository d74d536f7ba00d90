// Types into the built program, PROGRAM, on a terminal of its own. The tables are far larger than a
// county's, so this also shows that the form keeps up with them.
import csv
import exec
import io
import net
import settings
import tasks
import extra/tui
import ./keyboard {
  end_key, facts_key, next_page, paste, publish_keys, quit, reply_keys, review, text_key,
}

const table_files = embed "../tables/"
const place_count = 50_000
const exception_count = 5_000
const closed_count = 200
const new_count = 1_000

// A made-up name for each number, such as Cbaq.
fn made_up(number: Int) -> Text {
  var name = "C"
  for digit in number.to_radix(16, 4).bytes {
    name.push(if digit.is_digit() { digit - '0' + 'g' } else { digit })
  }

  name
}

fn write_tables() {
  io.make_folders("tables")
  for (name, contents) in table_files { io.save("tables/{name}", contents) }

  var places = "", exceptions = ""
  for number in 0..place_count {
    places.add("{made_up(number)} Road,{made_up(number)} Isaf\n")
  }

  for number in 0..exception_count { exceptions.add("{made_up(number * 2)},,\n") }
  io.append_lines("tables/places.csv", places)
  io.append_lines("tables/exceptions.csv", exceptions)
}

// Types the keys, and plays the program's output on `screen` until that shows `text`.
fn press(terminal: net.Conn, edit screen: tui.Pane, keys: Str, text: Str) {
  started = Clock.monotonic()
  terminal.add(keys.bytes)
  while not screen.frame(0).text().contains(text) {
    output = tasks.limit_waits(60s, () => terminal.next()) catch _ { none }
    _ = screen.push(output else panic("it didn't show {text}, but {screen.frame(0).text()}"))
  }

  Console.print("{Clock.monotonic() - started} until it showed {text}")
}

fn wait_until_sheet_has(text: Str) {
  for _ in 0..600 {
    if io.read_text("closure/for-translator.csv").contains(text) { return }
    _ = tasks.sleep(100ms)
  }

  panic("the sheet lacks {text}")
}

// Fills in the sheet as a translator would.
fn write_reply() {
  var reply = csv.Writer.for_programs(',')
  for sent in csv.rows(io.read_text("closure/for-translator.csv"), ',') {
    var row = copy sent
    if row[1] == "place" {
      (row[4], row[5]) = (sent[2], sent[2].replace("Way", "Uchaf"))
    } else if row[1] == "access" {
      row[5] = "Dim mynediad i rif 12.\n".repeat(200)
    }

    reply.write_row(row)
  }

  io.save("closure/from-translator.csv", reply.take_text())
}

fn take_answers(terminal: net.Conn, edit screen: tui.Pane) {
  streets = List.filled_by(new_count, number => "{made_up(number)} Way").join(", ")
  press(terminal, edit screen, "{facts_key}{"\t".repeat(7)}{paste(streets)}", "Not ready: 1 to do")
  access = paste("No access to number 12.\n".repeat(200))
  press(terminal, edit screen, "{text_key}\t\t\t{access}", "the Welsh is missing")
  wait_until_sheet_has("No access")
  write_reply()
  press(terminal, edit screen, reply_keys, "{new_count + 1} of")
  press(terminal, edit screen, end_key, "{made_up(new_count - 1)} Uchaf")
  press(terminal, edit screen, "y", "Took")
  press(
    terminal,
    edit screen,
    "{text_key}\t\t{review}y{publish_keys}",
    "Published both notices in issue-2",
  )
}

fn check_notice(issue: Int, language: Str, expected: [Str]) {
  notice = io.read_text("closure/issue-{issue}/{language}.txt")
  for text in expected {
    if not notice.contains(text) { panic("{language} lacks {text}") }
  }
}

fn main() {
  write_tables()
  program = settings.program("PROGRAM") else panic("PROGRAM isn't set")
  options = exec.Start {
    input: :terminal,
    output: :terminal,
    rows: 24,
    columns: 80,
    input_permit: exec.any_input(),
  }

  :started(child) = exec.start("{program} closure", options) else panic("it didn't start")
  terminal = Exec.stream(child, :input) else panic("it has no terminal")
  var screen = tui.Pane.new(80, 24, 0)
  press(terminal, edit screen, "", "Streets")
  press(terminal, edit screen, "T1\rHigh Street", "Y Stryd Fawr")

  streets = List.filled_by(closed_count, number => ", {made_up(number)} Road").join("")
  press(terminal, edit screen, "{paste(streets)}\rBangor\r5/4/2027\r9/4/2027", "Ready to publish")

  number = "0300 12 321 ".repeat(500)
  welsh = paste("Gwaith nwy yng Nghaernarfon am 3 diwrnod, o 9am tan 5 y.h.\n".repeat(200))
    + paste("O 5 ebrill, Llun-Gwe: {number}")
  english = paste("Gas works in Caernarfon for 3 days, from 9 a.m. to 5pm.\n".repeat(200))
    + paste("{number}(Mon-Fri from 5 april) ")
  press(terminal, edit screen, "{next_page}{welsh}\t{english}", "need a review")
  press(terminal, edit screen, "Thank you.{review}y", "Ready to publish")
  press(terminal, edit screen, "{next_page}py", "Published both notices in issue-1")
  take_answers(terminal, edit screen)
  terminal.add(quit.bytes)

  // Read to the end, since it can't end while the terminal's buffer is full.
  while tasks.limit_waits(60s, () => terminal.next()) is not none {}
  if not exec.wait_for_end(child) is :exited(0) { panic("it didn't end cleanly") }

  last = made_up(closed_count - 1)
  check_notice(1, "welsh", [
    "ar y Stryd Fawr, ",
    " a Ch{last[1..]} Isaf ym Mangor.",
    "o ddydd Llun 5 Ebrill",
  ])
  check_notice(1, "english", [
    "on High Street, ",
    " and {last} Road in Bangor.",
    "from Monday 5 April",
  ])
  check_notice(1, "short-welsh", [": Y Stryd Fawr, ", " {made_up(2)} Isaf a ffyrdd eraill ym"])
  check_notice(1, "short-english", [": High Street, ", " {made_up(2)} Road and other roads in"])
  check_notice(2, "welsh", [" a Ch{made_up(new_count - 1)[1..]} Uchaf.", "Mynediad: Dim mynediad"])
}
