# Reviews

## 7 January 2027, at b779d47
Each case was seen in the built program, on a real terminal. Unless it says otherwise, it has the sample tables and the facts T1, Love Lane, Bangor, 5/4/2027 and 9/4/2027.

### Bugs, worst first
**1. A form whose folder was renamed saves over another closure's draft, and publishes among its issues.**
- Input: Start `tmp/main current`, and type T1, Love Lane, Bangor and 5/4/2027. Leave it open, and run `mv current love-lane`. Start a second `tmp/main current`, type T2, High Street, Mold, 3/5/2027 and 7/5/2027, and publish. In the first form, type the last day, 9/4/2027, and publish. Quit both.
- Right answer: The first form keeps to its own closure, or says that it can't save. What's typed isn't lost (rule 7 in NOTES.md), and one form at a time can have a closure open.
- What it did: Neither form warned, and both exited with 0. T2's draft is gone, as `current/draft.json` is T1's. `current/issue-1` is T2's notice, and `current/issue-2` is T1's. `love-lane` has no last day and no issue.

**2. A place's correction is shown and taken, but the notices keep the slip, if the place was sent under both its names.**
- Input: The town is Penygroes and the diversion is Pen-y-groes, so the sheet has two rows. Answer both with Penygroes / Pen-y-groes and, by mistake, yes in `fixed`. Take them. Retype the diversion as Penygroes. Clear `fixed` in both rows, take the reply again, and publish.
- Right answer: "ym Mhen-y-groes", as when the place has one row. README.md says to put a slip right in this way, and the first row's After shows the place as no longer fixed.
- What it did: It refused the second row ("the facts don't give that name"), said "Took 1 answer", and published "yn Pen-y-groes" in the full and the short notice, even after a restart. Taking the reply again finds nothing new.
- It also happens with the facts left alone, if the second reply has just one of the two rows. So does a slip in capitals: answer both rows with pen-y-groes, and then send only the second, as Pen-y-groes. That's taken, and "ym mhen-y-groes" is published.

**3. A ' that the translator is told "isn't published" can be published.**
- Input: The English Reason is the two lines `- No parking` and `- Call +44 1248 123456`. README.md tells the translator that a ' before -, +, = or @ isn't published, and to "do the same in your answer". So the Welsh comes back as `'- Dim parcio` and `'- Ffoniwch '+44 1248 123456`. Take it, review it and publish.
- Right answer: `- Ffoniwch +44 1248 123456`, by those instructions.
- What it did: It published `- Ffoniwch '+44 1248 123456`. The marks in `ffyrdd'@gwynedd.cymru` and `Pen'-y'-bryn` are taken into the draft too. This is the least of the three, since a reviewer can see the mark.

### Gaps for the owner to decide
README.md or NOTES.md names each of these, and each could hurt a user.
- **Order.** Once reviewed, each of these pairs is ready to publish:
  - "Mae Lôn Cariadon ar gau. Defnyddiwch y Stryd Fawr." and "High Street is closed. Use Love Lane."
  - "20.00 tan 06.00" and "06.00 until 20.00", a night closure and a day one. So is the same with 0800 and 1800.
  - "O ddydd Llun 5 Ebrill tan ddydd Gwener 9 Ebrill" and "From Friday 5 April to Monday 9 April".
  - "5-9 Ebrill, 6-10 Mai" and "6-9 April, 5-10 May".
  - "01248-123456" and "123456-01248", or with en dashes, "5–4–2027" and "4–5–2027".
- **What the form can't read.** These pass too: "y 5ed o ebrill" and "the 5th of june", "5Ebrill" and "5June", "nos Fawrth" and "in March", "9 y bore" and "9 at night", "dwy wythnos" and "three weeks", "5km" and "5 miles", "A48" and "A48(M)".
- **There's no override.** "Cyngor Sir y Fflint" is refused beside "Flintshire County Council", and so is "Cyngor Sir Ddinbych" beside "Denbighshire County Council", though a council can't reword its name. Also refused are "Ysgol Iau" and "Junior School", "Sadyrnau a Suliau" and "Saturdays and Sundays", and "200 metr" and "200m".
- **The Welsh "am".** A closure with the reference TRO-2027-14-AM, as an officer's initials might give, can't be published.
- **Past dates and overnight hours.** A first day of 5/4/0227 is published as "5 April 227", and the hours 9:00 to 5:00 as "09:00 to 05:00", with no warning.
- **Templates need no review, and may order their fields freely.** With `o {end_date} tan {start_date}` in the Welsh alone, that notice is published with its dates backward.
- **A loose accent.** With one in the reference, a short notice of 160 characters had 161 code points. The alerts service may count those.
- **Two passages in one template.** If one lacks its Welsh, the other's different numbers are missing from for-translator.txt. The sheet has both.

Two more aren't named anywhere:
- **Free text isn't compared with the facts.** With a last day of 16/4/2027, a reviewed "Closed until 9 April" is published.
- **The review's question can be out of sight.** At 80 by 24, an edited passage of 300 characters pushes it below the screen, and y still records the review. Page Down reaches it.

### Tried, and nothing found
- 400 random closures against a separate model of the short notices: 126 whole, 140 cut and 134 too long. Five differed, each for a listed exception that the model lacked. Publishing twice never made a second issue.
- 250 sessions of 500 random keys, pastes and clicks, at three screen sizes, with no panic.
- The sheet's round trip with bullets, quotes, tabs and formulas. Replies that were cut short, empty, in UTF-16, a pipe, a link to the sheet itself, or replaced between i and y.
- Drafts that were cut short or empty, a second form through a link, a folder deleted in use, one closure inside another, and a hang-up. If the latest issue is a link out of the folder, publishing fails and says so.
- 20,000 streets, 2,000 diversions and a 90 KB passage, each opened and published in about a second or less.
