# Bilingual public notice form

A full-screen terminal form for road closures. An officer enters the streets, dates and diversions once, and it writes matching Welsh and English notices, in full and as a short alert. It keeps track of which free text has gone stale, lists what still needs a translator, and takes the translator's answers back.

    stet build
    tmp/main closures/love-lane

The argument is a folder for one closure, which is made if it's new. The tables are read from `./tables`, or from the folder after `--tables`, when the form starts.

| Page | What you do there |
|-|-|
| F1 Facts | Type the facts. Name places in either language, with commas between. Down and Enter choose a suggested place. |
| F2 Free text | Write the Welsh and English side by side. Ctrl-R and then y marks a passage as reviewed. |
| F3 Notices | Read both notices, and the short ones under them. p and then y publishes them. |
| F4 To do | See what's in the way of publishing. i and then y takes the translator's answers. |

Tab goes to the next box, Ctrl-T goes to the next page and Ctrl-Q quits. To try it, type `T1`, `Love Lane, High Street`, `Bangor`, `5/4/2027` and `9/4/2027`, with Enter after each, and press F3, p and y. The Welsh notice says "ar Lôn Cariadon a'r Stryd Fawr ym Mangor".

The reference and the phone are copied into both notices as they're typed. The reference is a code, and may have any letters. The phone may have only those of a time, such as 9am, so words go in Other information. A year has to be from 1900 to 2099, and Streets can't give the same place twice.

The closure's folder has `draft.json`, which is saved as you type, and `for-translator.txt` and `for-translator.csv`, which are kept up to date with it. Each publication adds a folder such as `issue-1`, with `welsh.txt` and `english.txt`, and the short notices in `short-welsh.txt` and `short-english.txt`.

If the folder is renamed while the form is open, the form follows it. At exit the draft is saved once more, over any change to `draft.json`. If it can't be, as when the folder has been deleted, it's printed.

## Short notices
These are for the residents' alerts. Each is one line, with a fixed wording that isn't in the tables:

    Cau ffordd {reference}: {streets} yn {town}, o {start_date} tan {end_date}.
    Road closure {reference}: {streets} in {town}, from {start_date} to {end_date}.

The fields are written as in the full notices. Each line has 160 characters at most, where ô is one and ll is two. If either is too long, both leave off the same streets from the end, as few as they can, and finish the list with "a ffyrdd eraill" or "and other roads". If either is still too long with only the first street, there's neither. Notices then says so, and the full notices are published as usual.

Only a change to the full notices makes a new issue, so an earlier issue is never given short ones.

## The round trip to the translator
1. **Send a copy of `for-translator.csv`.** It has a row for each passage that's stale, in one language alone or whose languages differ, and then for each place that isn't listed. `for-translator.txt` says why each one is there.
2. **Put the reply in the closure's folder as `from-translator.csv`.** The form never changes that file.
3. **Press i on To do.** Each row shows the wording before and after, or why it's refused, or that it has nothing new. The arrows and Page Down scroll. y takes all the good rows as they're shown, and n or Escape takes none.
4. **Review each passage** on F2, as after any edit. An answer whose dates, numbers or places differ is taken, and blocks publication until it's mended.

### What to tell the translator
> Please change only the columns `english`, `welsh` and `fixed`, and save the sheet as **CSV UTF-8**, with commas. The other columns have to come back exactly as they are, so open them as text if your spreadsheet would turn a reference such as 2027/04 into a date. You may add columns for notes, and delete rows that you aren't answering.
>
> - **A passage** (reason, access or other) has its present wording in `english` and `welsh`. Write or correct either, and leave neither blank. Give the same dates, numbers and places in both.
> - **A place** needs both its names, with any article, and with no mutation or comma. One of them has to be the name that was sent. If it has just one name, write that twice.
> - **Write yes in `fixed`** if a place's Welsh name must keep its first letter, so that Parker Street doesn't become "Barker Street". Otherwise leave it blank.
> - A ' at the start of a line, before -, +, = or @, stops the spreadsheet from seeing a formula, and isn't published. Keep those in the sheet, and do the same in your answer. Don't add one anywhere else, as it may be published.

### What's taken
| A row | Is refused if |
|-|-|
| Any | Its reference isn't this closure's, its item is unknown, an answer is blank or has a control character, or another row is for the same passage or place. |
| A passage | You've changed either language since it was sent. Send the new sheet. |
| A place | The facts no longer give the name that was sent, the tables list it, or neither answer is that name. So is a name with a comma, a pair whose numbers differ, and anything in `fixed` but yes or a blank. |

Columns may come in any order. Extra ones, blank rows, a byte order mark and the kind of line ending make no difference. If the file is missing, isn't CSV in UTF-8 or lacks a heading, the form says so and takes nothing. Taking a reply again finds nothing new.

A place is saved in `draft.json`, for this closure alone, and works at once as a listed one does. So a reviewed passage that calls it something else now blocks publication. An exception in the tables wins over `fixed`. To put a slip right, correct the place's row in the reply, and take it again. If the place was sent under both its names, either row corrects its capitals and `fixed`.

## Times
A figure followed by am, a.m., yb or y.b. is a morning time, and one followed by pm, p.m., yp, y.p., yh or y.h. is after noon. That holds in either language, in capitals or not, and with or without the space or the last full stop. Two times match if their figures are written alike and they're in the same half of the day. A time never matches a bare figure, and words such as "y bore" are left to the reviewer.

A passage's two languages have to give their times in the same order, and as often. For that, a clock time with a colon, such as 20:00, is a time too.

There's one limit. In the Welsh, a plain "am" with a space before it is read as the Welsh word, as in "rhif 9 am 2 ddiwrnod". So **write 9am**, not 9 am. That goes for the reference and the phone too, since they're in both notices.

## What else is compared
Both languages have to state the same dates, numbers and listed places. Apart from a passage's times, they may come in any order, and any number of times. A template may order its fields freely.

- **Groups of figures.** Plain figures on one line, with only spaces, a slash or a closing bracket between them, are one number, as in (0300) 123 321. Its groups have to be the same, and in the same order. A figure that belongs to a time, a listed name or a date with a named month stays out of it. Put a comma between figures that are separate numbers.
- **Hyphens and blank lines.** A hyphen with a space before or after it separates a figure from a month, as in "Phase 3 - May 5". It also ends a name, as in "Holyhead - Road closed", unless the name is listed with that hyphen. A blank line does both.
- **Capitals.** A weekday's full name needs none, as in "friday" or "ddydd llun". Nor does a month's full name straight after a day's figure, as in "5 ebrill", but "may" is an ordinary word. Other names need a capital, including places, since "new road" may be just words.
- **Short weekdays.** With a capital, Mon, Tue, Tues, Wed, Thu, Thur, Thurs, Fri, Sat and Sun are weekdays in the English, and so are Mer, Gwe and Sad in the Welsh. Maw is read as Mawrth is. A longer listed name wins.

## Limits
**A difference can't be overridden.** If faithful text is misread, reword it. That happens with "Sat Nav", "In May 3 buses run", "5 May. 2000 homes" or "5 May: 0300 123 321" (where four digits are taken for the year), "nos wener" beside "friday night", and "St. Asaph" for the listed "St Asaph".

**The form can't tell a wrapped date or name from two separate lines.** To keep two lines apart, leave a blank line between them.
- **A date may wrap over one line break,** so "Phase 3" and then "May" on the next line is 3 May. But a month with a day straight after it, on the same line, takes no day from the line before. So "Phase 3" and then "May 5" is 5 May.
- **A name may wrap over one line break,** so "Holyhead" and then "Road closed" on the next line is Holyhead Road.

**These are left to the reviewer,** as the form can't see a difference in them:
- A number that's spelled out, such as "two weeks" or "pythefnos", and units.
- A place that isn't listed, and a name that needs a capital and has none, such as "love lane", "in june", "5th of june", "5 may" or "sat".
- A bare Mawrth or Maw, which matches either Tuesday or March.
- Forms that it doesn't know, such as "5Apr", "9 p. m.", or the last letters of B1 1AA.
- The order of anything but times and a number's groups. That includes two dates, figures with a hyphen between them as in 01248-123456, and hours that aren't written as times, such as "9.30" or the 8 of "8-10pm".

**Some differences get past the form,** so the reviewer has to look for them:
- Free text isn't compared with the facts. If you change the last day, a passage that says "until 9 April" is still marked as reviewed. Read the passages again after changing a fact, or leave the closure's dates out of them.
- An unlisted name passes for a listed place if it's spelled like one of that place's mutations, even in the English. With Porth listed, "ym Mhorth" passes beside "in Borth". So does "Barker Street" beside a Parker Street that never changes. Add the other place to places.csv, and the form tells them apart.
- "9.y.b." passes beside "9.p.m.", since a full stop straight after the figure hides the time. Write "9 y.b." and "9 p.m.".

**A template's wording can come out wrong,** with no warning, so read the notices after changing one:
- A trigger straight after an opening ' changes nothing, so `'I {town}'` gives "'I Bangor'". Open the quotation with ‘ or " instead.
- A heading's last word can be a trigger for a field below it, so "FFYRDD I'W CAU" becomes "FFYRDD I'W CAU'R" above Y Stryd Fawr. Give the heading a row of its own, or end it with a colon.
- A field that starts a second sentence gets no capital, as in "Take care. the A5 will be shut." Start that sentence with a word, or give it a row of its own.

**The reply, the issues and the screen** have these limits:
- A ' that the translator adds in the middle of a line, as in "Ffoniwch '+44", can be published. Delete it when you review the passage.
- A reply that's saved in the closure's folder as `for-translator.csv` is erased, since the form writes that file. Rename it to `from-translator.csv` before you put it there.
- A slip in `fixed` can't be corrected from the reply once the tables list the place. Open the closure with `--tables` naming a copy that doesn't list it, and take the corrected row. Or close the form, and change `is_fixed` in `draft.json`.
- Renaming the latest issue lets its number be used again. Copy it instead, or leave an empty folder with its old name.
- A long passage can push the review's question below the screen, where y still answers it. Page Down reaches it.

Anyone at the form may review a passage, and no name is recorded. The form's own labels and messages are in English.

## The tables
These are CSV files in UTF-8, with headings on the first line. Those in tables/ are samples, so have a translator and a legal officer check them before real use.

| File | Each row has |
|-|-|
| templates.csv | A paragraph in both languages. Its fields are `{reference}`, `{streets}`, `{town}`, `{start_date}`, `{end_date}`, `{start_time}`, `{end_time}`, `{diversions}`, `{phone}`, `{reason}`, `{access}` and `{other}`. Write the plain word before a field, as in `yn {town}`. |
| places.csv | A place's English and Welsh names, with any article, as in `Mold,Yr Wyddgrug`. |
| mutations.csv | What a first letter becomes in a mutation, as in `soft,ll,l`. A blank drops the letter. Add a mutation by giving it a new name. |
| triggers.csv | A word, the mutation that it causes, and what it becomes with a name's article, as in `i,soft,i'r`. |
| joins.csv | What a word becomes before certain letters, once the name has changed, as in `yn,ng,yng`. |
| exceptions.csv | A Welsh name, or its first words, that doesn't change. `after` limits that to one trigger, and `becomes` gives a form of its own. |

## How sure it is
The proofs cover calls that return, so they don't rule out a panic. They take Stet's libraries, for Unicode, dates, CSV and files, on trust.

Several of the rules below rely on these jobs, which are only tested:
- Reading every row of the tables and the reply, and turning the tables' rows into letter rules and exceptions.
- Deciding which text is blank, and which spellings are the same name.
- Finding every place that's listed, and asking when two share a name.
- Finding the word before a name, which may be a trigger.

**Proved: what a notice says**
- Each paragraph is a template's wording in that notice's language, with each field replaced by what was entered for it. Every street is there, in the order that was typed, and no listed place is there twice as a street.
- Every diversion has a paragraph, and a template is left out only if one of its fields is blank. The order of the paragraphs, and that none is given twice, are only tested.
- A notice gives the day, month and year that were typed, and the hour and minute. A date with slashes is read with its day first. Each year is from 1900 to 2099, and the last day is never before the first. The weekday, and the spelling of each month, are only tested.
- Each place in the facts is written as a listed place that has the name that was typed. Adding the translator's answers to that list is only tested.
- In templates.csv and places.csv, each language is read from its own column. A template has the same fields in both languages.
- A new issue is given both notices: the approved Welsh for welsh.txt, and the approved English for english.txt. It's never asked to replace a folder. That the bytes reach the disk is only tested, and so is seeing that nothing has changed since the last issue.

**Proved: the closure's files**
- A form opens one closure's folder, once, and every write goes through that open folder and never by a path. That it stays the same folder when it's renamed, and what happens if it's deleted, are only tested.
- Whenever the form ends, short of a panic or a kill, it saves the draft once more, or prints it. That it's the draft that the screen last showed is only tested.

**Proved: the short notices**
- Neither is longer than 160 characters, counted as a reader sees them. The alerts service may count a pasted accent as one more.
- Both name the same streets. Their town and dates are those of the full notices, and so are their streets if none is left off. Their wording, copying the reference, and that a cut list is the first streets and then "other roads", are only tested.
- Nothing is left off if both fit with every street. If the list is cut, one more street would make one of them too long. That several more would too is only tested.
- There are short notices whenever both fit with just the first street and "other roads".
- A new issue is given both short notices, each in its own language's file, or neither if they're too long. What's proved above about the full notices holds either way.

**Proved: what blocks publication**
- Nothing is published while a passage is in one language alone, or has wording that differs from its last review. Changing its text never counts as a review.
- The form records a review, or publishes, only in answer to the key y. That it asks first, that it reviews the passage that it showed, and that n and Escape close the question, are only tested.
- Nothing is published while the form refuses a fact, or while an entry has no paragraph to go in. That it refuses a phone with words is only tested.
- A passage is on the translator's list whenever it's stale or in one language alone, and so is a place that's refused as unlisted. Listing a paragraph or a reviewed passage whose languages differ, and writing the list out, are only tested.

**Proved: the translator's answers**
- A passage is replaced only by the answer in a row for that passage and this reference, and only if both languages still read as that row sent them. That this comparison overlooks nothing but line endings is only tested.
- Taking answers records no review, and changes no fact.
- Answers are taken only at the key y, and the draft is then just what was worked out at i. That no other key changes the draft meanwhile, and what the screen shows, are only tested.
- Every row that the form accepts goes into the draft, and no other row changes it. Once a place's row is taken, every answer with the same two names has that row's capitals and `fixed`. Apart from the rules here, which rows it accepts, and which have nothing new, is only tested. So is saving them all or none.
- A place is taken only if the facts give the name that was sent, the tables don't list it, and it's one of the place's two names. Splitting the facts into names is only tested. So is that the notices then use the translator's two names and `fixed`.
- A passage has a row for the sheet, with its present wording, whenever it's stale, in one language alone or differs. The rows for places, and writing the sheet out, are only tested.

**Proved: letter changes**
- After a trigger, a name's first letter changes as that trigger's mutation says, in the same capitals. The rest of the name is kept, except that the next letter takes a dropped one's capital. A letter that the mutation doesn't list is left alone, and so is a road number.
- Only an exception can change the first letter of a fixed name.
- Each of ch, dd, ff, ng, ll, ph, rh and th is one letter, which only a row for the whole pair can change.
- An exception that fits always wins over the letter tables. If several fit, the longest name wins, and then the one for that very trigger. Allowing for other shapes of apostrophe or hyphen is only tested.
- A name never changes the entry before it. Of the template's wording it can change only the word just before it, and only if the tables give that word another form. Which form it takes (ym, i'r) is only tested.

**Checked at every publication**
- Each finished paragraph of the full notices states the same dates, numbers and places as its partner, as far as the form can read them. So does each passage by itself, whenever it was reviewed and whatever its template says. It's proved that neither check can be skipped.
- It's proved that two texts can't pass if one has a figure that the other lacks, or has it in the other half of the day, as Times describes. A figure is any word with a digit from 0 to 9, outside a listed name. A number's groups may be spaced differently, as in 5/4 and 5 / 4.
- It's proved that a passage can't pass unless its languages give the same times, in the same order and as often. Hours such as 20.00 or 0800 don't count as times. Which figures with a colon are clock times is only tested.
- The rest of the reading is only tested: dropping invisible characters, which groups make one number and so keep their order, where one word ends, finding places, months and weekdays, which month a day belongs to, what a hyphen or a line break separates, the letters in 12a or a postcode, and the figures and times inside a name. Those tests use texts that are made from known statements, and try each sample place, month and way of writing a time against every other. Limits, above, says what the check can't find.

**Only tested**
- That a finished draft can be published, and that the full and the short notices are then word for word what a plain model writes.
- That the sample tables change each letter as a Welsh grammar says, and that a bad row is refused.
- The screen, and that each box holds the language in its heading.
- Saving the draft, and that all of an issue's notices appear or none does, under simulated crashes, power cuts and disk failures.
- A whole session with 50,000 places, which takes a few seconds to start, and a reply with 1,000 new streets.

## The code
| Modules in src/ | What they have |
|-|-|
| draft, passage, facts, calendar | What the officer enters, and what it means |
| tables, places, letters, grammar | The translator's tables, and Welsh letter changes |
| template, choices, compose, short_notice | Filling the templates, and cutting the short notices to fit |
| words, lexicon, mentions, figures | Finding and comparing dates, numbers and places |
| approval, translator | What blocks publication, and what a translator has to do |
| worksheet, answers | The translator's sheet as CSV, and which rows of the reply are taken |
| app, view and its parts, closure_folder, main | The screen and the files |
