# Reviews
**Bugs 3, 6 and 8 are still open.** Bugs 1, 2, 4, 5 and 7 have been fixed since these reviews, and so have two of the gaps: a year such as 0227, and a street that's given twice.

## 7 January 2027, at b779d47
Each case was seen in the built program, on a real terminal. Unless it says otherwise, it has the sample tables and the facts T1, Love Lane, Bangor, 5/4/2027 and 9/4/2027.

### Bugs, worst first
**1. A form whose folder was renamed saves over another closure's draft, and publishes among its issues.**
- Input: Start `tmp/main current`, and type T1, Love Lane, Bangor and 5/4/2027. Leave it open, and run `mv current love-lane`. Start a second `tmp/main current`, type T2, High Street, Mold, 3/5/2027 and 7/5/2027, and publish. In the first form, type the last day, 9/4/2027, and publish. Quit both.
- Right answer: The first form keeps to its own closure, or says that it can't save. What's typed isn't lost (rule 7 in NOTES.md), and one form at a time can have a closure open.
- What it did: Neither form warned, and both exited with 0. T2's draft is gone, as `current/draft.json` is T1's. `current/issue-1` is T2's notice, and `current/issue-2` is T1's. `love-lane` has no last day and no issue.

**2. A place's correction is shown and taken, but the notices keep the slip, if the place was sent under both its names.**
- Input: The town is Penygroes and the diversion is Pen-y-groes, so the sheet has two rows. Answer both with Penygroes / Pen-y-groes and, by mistake, yes in `fixed`. Take them. Retype the diversion as Penygroes. Clear `fixed` in both rows, take the reply again, and publish.
- Right answer: "ym Mhen-y-groes", as when the place has one row. README.md says to put a slip right in this way, and the first row's After shows the place as no longer fixed.
- What it did: It refused the second row ("the facts don't give that name"), said "Took 1 answer", and published "yn Pen-y-groes" in the full and the short notice, even after a restart. Taking the reply again finds nothing new.
- It also happens with the facts left alone, if the second reply has just one of the two rows. So does a slip in capitals: answer both rows with pen-y-groes, and then send only the second, as Pen-y-groes. That's taken, and "ym mhen-y-groes" is published.

**3. A ' that the translator is told "isn't published" can be published.**
- Input: The English Reason is the two lines `- No parking` and `- Call +44 1248 123456`. README.md tells the translator that a ' before -, +, = or @ isn't published, and to "do the same in your answer". So the Welsh comes back as `'- Dim parcio` and `'- Ffoniwch '+44 1248 123456`. Take it, review it and publish.
- Right answer: `- Ffoniwch +44 1248 123456`, by those instructions.
- What it did: It published `- Ffoniwch '+44 1248 123456`. The marks in `ffyrdd'@gwynedd.cymru` and `Pen'-y'-bryn` are taken into the draft too. This is the least of the three, since a reviewer can see the mark.

### Gaps for the owner to decide
README.md or NOTES.md names each of these, and each could hurt a user.
- **Order.** Once reviewed, each of these pairs is ready to publish:
  - "Mae Lôn Cariadon ar gau. Defnyddiwch y Stryd Fawr." and "High Street is closed. Use Love Lane."
  - "20.00 tan 06.00" and "06.00 until 20.00", a night closure and a day one. So is the same with 0800 and 1800.
  - "O ddydd Llun 5 Ebrill tan ddydd Gwener 9 Ebrill" and "From Friday 5 April to Monday 9 April".
  - "5-9 Ebrill, 6-10 Mai" and "6-9 April, 5-10 May".
  - "01248-123456" and "123456-01248", or with en dashes, "5–4–2027" and "4–5–2027".
- **What the form can't read.** These pass too: "y 5ed o ebrill" and "the 5th of june", "5Ebrill" and "5June", "nos Fawrth" and "in March", "9 y bore" and "9 at night", "dwy wythnos" and "three weeks", "5km" and "5 miles", "A48" and "A48(M)".
- **There's no override.** "Cyngor Sir y Fflint" is refused beside "Flintshire County Council", and so is "Cyngor Sir Ddinbych" beside "Denbighshire County Council", though a council can't reword its name. Also refused are "Ysgol Iau" and "Junior School", "Sadyrnau a Suliau" and "Saturdays and Sundays", and "200 metr" and "200m".
- **The Welsh "am".** A closure with the reference TRO-2027-14-AM, as an officer's initials might give, can't be published.
- **Past dates and overnight hours.** A first day of 5/4/0227 is published as "5 April 227", and the hours 9:00 to 5:00 as "09:00 to 05:00", with no warning.
- **Templates need no review, and may order their fields freely.** With `o {end_date} tan {start_date}` in the Welsh alone, that notice is published with its dates backward.
- **A loose accent.** With one in the reference, a short notice of 160 characters had 161 code points. The alerts service may count those.
- **Two passages in one template.** If one lacks its Welsh, the other's different numbers are missing from for-translator.txt. The sheet has both.

Two more aren't named anywhere:
- **Free text isn't compared with the facts.** With a last day of 16/4/2027, a reviewed "Closed until 9 April" is published.
- **The review's question can be out of sight.** At 80 by 24, an edited passage of 300 characters pushes it below the screen, and y still records the review. Page Down reaches it.

### Tried, and nothing found
- 400 random closures against a separate model of the short notices: 126 whole, 140 cut and 134 too long. Five differed, each for a listed exception that the model lacked. Publishing twice never made a second issue.
- 250 sessions of 500 random keys, pastes and clicks, at three screen sizes, with no panic.
- The sheet's round trip with bullets, quotes, tabs and formulas. Replies that were cut short, empty, in UTF-16, a pipe, a link to the sheet itself, or replaced between i and y.
- Drafts that were cut short or empty, a second form through a link, a folder deleted in use, one closure inside another, and a hang-up. If the latest issue is a link out of the folder, publishing fails and says so.
- 20,000 streets, 2,000 diversions and a 90 KB passage, each opened and published in about a second or less.

## 7 January 2027, a second review, at f743288
The code is the same, so the three bugs above are still open, and the numbers go on from them. Each case was seen in the built program, on a real terminal, with the same tables and facts unless it says otherwise.

### Bugs, worst first
**4. Different dates are published, if a number and a hyphen come before a date that starts with its month.**
- Input: Review and publish this Reason, whose third line differs:

      Cam 1 - Ebrill 5       Phase 1 - April 5
      Cam 2 - Ebrill 12      Phase 2 - April 12
      Cam 3 - Mai 12         Phase 3 - May 5

- Right answer: It's refused, by rule 1 in NOTES.md. With colons for the hyphens, the form does say "only the Welsh has 'Mai 12'; only the English has 'May 5'". This isn't the known gap about order, since neither date is anywhere in the other language.
- What it did: It took the review and published both. It also published "Bws 9 - 5 Ebrill" beside "Bus 5 - April 9".
- The faithful "Bws 5 - 9 Ebrill" is refused beside that English, which is said to have '5 - April'. So it is with a line break for each hyphen. "Cam 1 - Mawrth 6 Ebrill" is refused beside "Phase 1 - Tuesday 6 April" too.

**5. What was typed is lost at a clean exit, if draft.json was replaced or deleted after the last edit.**
- Input: Type the facts, and a second later copy draft.json elsewhere. Change the last day to 16/4/2027, and write and review the Reason "Gwaith nwy" / "Gas works". A second later put the copy back, as a restore or a file sync might. Press Ctrl-Q, open the closure again, and publish.
- Right answer: 16 April and the Reason are kept. NOTES.md says that the form "saves over any change that's made to draft.json meanwhile", that the draft is saved at exit, and that what's typed isn't lost (rule 7).
- What it did: It showed both edits to the end, gave no warning and exited with 0. The notice was then published with 9 April and no Reason. If draft.json is deleted instead, the form exits with 0 and leaves no draft at all.

**6. A listed place passes beside a different place that's spelled like one of its mutations, even in the English.**
- Input: Add `Porth,Porth` to places.csv, and leave Borth unlisted. Review and publish "Parciwch ym Mhorth." beside "Park in Borth."
- Right answer: It's refused, as it is beside "Park in Tonypandy.", which isn't listed either. Only the Welsh has the listed Porth, and README.md says that both have to state the same listed places.
- What it did: It published both. It also published "Parciwch yn Borth." beside "Park in Porth.", though yn makes no such change.
- It happens to a name that never changes, too. With the street Parker Street answered as fixed, "Dim parcio ar Barker Street." is published beside "No parking on Parker Street." With it listed as an exception, so is "Defnyddiwch Parker Street." beside "Use Barker Street."

**7. A town is taken for a street, across a dash or a blank line.**
- Input: Review and publish "Ffordd Caergybi ar gau" (Holyhead Road is closed) beside "Holyhead - Road closed".
- Right answer: It's refused, since one names the street and the other the town, and both are listed.
- What it did: It published both, and refused the faithful "Caergybi - Ffordd ar gau". It also found Holyhead Road in "Go through Holyhead", a blank line, and "Road signs will be up".

**8. A trigger straight after an opening ' changes nothing.**
- Input: Add this row to templates.csv: `Signs,Follow the signs 'To {town}'.,Dilynwch yr arwyddion 'I {town}'.`
- Right answer: `'I Fangor'`, or for Mold `'I'r Wyddgrug'`, as when the quote is ‘ or ".
- What it did: It published `'I Bangor'` and `'I yr Wyddgrug'`, with no warning.

### Gaps for the owner to decide
These follow from what README.md or NOTES.md says, and aren't in the list above.
- **A slip in `fixed` can't be corrected once the tables list the place.** Take Penygroes / Pen-y-groes with yes by mistake, and then add it to places.csv, as for-translator.txt asked. The correction is refused, and "yn Pen-y-groes" is published.
- **A reply that keeps the sheet's name is erased.** If it's put in the folder as for-translator.csv, opening the form saves over it within a second.
- **More faithful text that's refused,** with no override:
  - "5-9 Ebrill" and "April 5-9".
  - "nos Fawrth 6 a nos Fercher 7 Ebrill" and "the nights of Tuesday 6 and Wednesday 7 April".
  - "Hyd: 5 diwrnod" and "Duration: 5 days", after a line that ends with a year.
  - "Mae'r Maes Parcio ar gau" and "The Car Park is closed".
  - "50c yr awr" and "50p an hour".
- **More differences that pass,** once reviewed:
  - "9.y.b." and "9.p.m.", though rule 8 says never.
  - "Ebrill 2028 tan Mai 2027" and "April 2027 to May 2028".
  - "Stryd yr Eglwys a Heol yr Eglwys", which are two streets, and one "Church Street".
  - English in both boxes, or each language in the other's box.
- **Words in the reference reach the Welsh,** as in "Cau ffordd T1 night works only".

These aren't named anywhere:
- **A template's heading can be a trigger.** "FFYRDD I'W CAU", a blank line and `{streets}` give "FFYRDD I'W CAU'R" and then "Stryd Fawr".
- **A field that starts a template's second sentence gets no capital,** as in "Take care. the A5 will be shut."
- **The facts aren't compared with each other.** "Love Lane, Lôn Cariadon" is published as "Lôn Cariadon a Lôn Cariadon", and a closed street may be its own diversion.
- **An issue's number can be used twice.** Rename the latest, `issue-2`, to `issue-2 sent`, and the next change is published as another `issue-2`.

### Tried, and nothing found
- 600 random closures over 31 odd names, with brackets, apostrophes, figures, capitals, months and weekdays in them. None had a false difference on the translator's list. These ran with no terminal.
- Pastes with tabs, line breaks, escape codes and direction marks. Nothing was dropped or run together, and each control character that was tried blocked publication.
- A whole session's keys in one burst, undo after taking answers, and choosing a suggestion from another line of the diversions.
- Scrolling Notices through a 60-line passage at 80 by 24, and resizing to 1 by 1 and back with the question open.
- Another program's draft.json, and tables with an extra comma, an open quote, a row cut short or a link out of their folder. Each stops the form with a message.
- A folder in place of the sheet, and a file in place of an issue. Publishing fails and says so.
- Long lists of exceptions. 5,000 places with 4,000 exceptions start in 0.3 seconds, and 50,000 with 25,000 in about 12.
