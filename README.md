# Bilingual public notice form

This is a full-screen terminal form for council officers who publish road closures in Welsh and English. You enter the streets, dates and diversions once, and it writes both notices, with the letter changes that Welsh needs. It also writes a one-line version of each, for the residents' alerts.

Its job is to stop the two languages from drifting apart. It won't publish while it can see that they give different dates, numbers or places, or while any text that you wrote yourself is waiting for a review. It lists what still needs a translator, and takes the translator's answers back.

## Publishing a closure
Build the form in this folder, and start it with a folder for the closure, which is made if it's new:

    stet build
    tmp/main closures/love-lane

Type these five facts, and press Enter after each:

    T1
    Love Lane, High Street
    Bangor
    5/4/2027
    9/4/2027

Press F3 to read the notices, and then p and y to publish them. The form says "Published both notices in issue-1." Press Ctrl-Q to quit, and look at the Welsh notice:

    cat closures/love-lane/issue-1/welsh.txt

It reads:

    CAU FFORDD DROS DRO

    Cyfeirnod: T1

    Rhoddir hysbysiad o dan adran 14 o Ddeddf Rheoleiddio Traffig Ffyrdd 1984 na chaiff unrhyw gerbyd deithio ar Lôn Cariadon a'r Stryd Fawr ym Mangor.

    Bydd y cyfnod cau yn para o ddydd Llun 5 Ebrill 2027 tan ddydd Gwener 9 Ebrill 2027.

Beside it are `english.txt`, `short-welsh.txt` and `short-english.txt`. If you change the full notices and publish again, they go in `issue-2`, and the first issue stays as it was.

The wording and the place names come from the folder `tables`, or the one that you name after `--tables`, and are read when the form starts. Those that come with the form are samples, so have a translator and a legal officer check them before real use.

Most closures need all four of the form's pages. Tab goes to the next box, and Ctrl-T to the next page.

| Page | What you do there |
|-|-|
| F1 Facts | Type the facts. Name places in either language, with commas between. Down and Enter choose a suggested place. |
| F2 Free text | Write a *passage*, such as the reason for the closure, in Welsh and English side by side. When they say the same, press Ctrl-R and then y to mark it as reviewed. Editing either language makes the other *stale* until the next review. |
| F3 Notices | Read both notices, and the short ones under them. p and then y publishes them. |
| F4 To do | See what's in the way of publishing. i and then y takes the translator's answers. |

## How far you can rely on it
Stet's compiler proves some rules for every input, and the rest are tested on examples.

**It's proved** that each notice is its own language's template, filled with the facts that you entered. Nothing is published while a passage is stale or in one language alone, and nothing is reviewed, published or taken except by the key y. A pair such as ll changes as one letter, and a listed exception wins over the letter tables. No short notice is longer than 160 characters.

**The two languages are compared at every publication.** It's proved that this check can't be skipped, and that it catches a figure, outside a listed name, that only one language has. Finding the places, months and weekdays in a text is only tested.

**These are only tested:** the screen, reading the rows of the tables and of the translator's reply, and that the files survive a crash or a full disk.

The form doesn't understand either language, so only a reviewer can tell that a translation is right. [Limits](#limits) says what it can miss, and [What's proved, in full](#whats-proved-in-full) gives the exact extent of each proof. NOTES.md has the finer rules.

## The facts and the files
A year has to be from 1900 to 2099, and Streets can't give the same place twice. A place that isn't in the tables blocks publication until a translator has named it. The reference and the phone are copied into both notices as you type them. The reference may have any letters, but the phone may have only those of a time, such as 9am, so put any words in Other information.

Anyone at the form may review a passage, and no name is recorded. The form's own labels and messages are in English.

Your work is saved as you type, in `draft.json` in the closure's folder, and the form follows that folder if it's renamed. When you quit, the draft is saved once more, over any change to that file. If it can't be saved, it's printed.

## Short notices
Each short notice is one line, with a fixed wording that isn't in the tables. Its fields are written as in the full notices.

    Cau ffordd {reference}: {streets} yn {town}, o {start_date} tan {end_date}.
    Road closure {reference}: {streets} in {town}, from {start_date} to {end_date}.

A line has at most 160 characters as a reader sees them, so ô is one and ll is two. If either is too long, both leave off the same streets from the end, as few as they can, and finish the list with "a ffyrdd eraill" or "and other roads". Nothing else is cut. If either is still too long with only the first street, the form says so, and publishes just the full notices. Only a change to the full notices makes a new issue, so an earlier issue is never given short ones.

## Working with a translator
The form keeps two files for the translator up to date, in the closure's folder. The sheet, `for-translator.csv`, has a row for each passage that's stale, in one language alone or whose languages differ, and then for each place that isn't listed. The list, `for-translator.txt`, says why each one is there.

1. Send a copy of the sheet, with the note below.
2. Put the reply in the closure's folder as `from-translator.csv`. The form never changes that file.
3. Press i on To do. Each row shows the wording before and after, or why it's refused, or that it has nothing new. The arrows and Page Down scroll. Press y to take all the good rows as they're shown, or n or Escape to take none.
4. Review each passage on F2, as after any edit. An answer whose dates, numbers or places differ is taken, but blocks publication until it's mended.

A place that you take works at once as a listed one does, but for this closure alone. So a reviewed passage that calls it something else now blocks publication. An exception in the tables wins over `fixed`. To put a slip right, correct the place's row in the reply, and take it again. If the place was sent under both its names, either row corrects the capitals and `fixed` of both.

### What to tell the translator
> Please change only the columns `english`, `welsh` and `fixed`, and save the sheet as **CSV UTF-8**, with commas. The other columns have to come back exactly as they are, so open them as text if your spreadsheet would turn a reference such as 2027/04 into a date. You may add columns for notes, and delete rows that you aren't answering.
>
> - **A passage** (reason, access or other) has its present wording in `english` and `welsh`. Write or correct either, and leave neither blank. Give the same dates, numbers and places in both.
> - **A place** needs both its names, with any article, and with no mutation or comma. One of them has to be the name that was sent. If it has just one name, write that twice.
> - **Write yes in `fixed`** if a place's Welsh name must keep its first letter, so that Parker Street doesn't become "Barker Street". Otherwise leave it blank.
> - A ' at the start of a line, before -, +, = or @, stops the spreadsheet from seeing a formula, and isn't published. Keep those in the sheet, and do the same in your answer. Don't add one anywhere else, as it may be published.

### When a reply is refused
If the file is missing, isn't CSV in UTF-8 or lacks a heading, the form says so and takes nothing. The order of the columns makes no difference, and nor do extra columns, blank rows, a byte order mark or the kind of line ending. Taking a reply again finds nothing new.

A single row is refused if its reference isn't this closure's, its item is unknown, an answer is blank or has a control character, or another row is for the same passage or place. A passage's row is also refused if you've changed either language since it was sent, so send the new sheet. A place's row is refused if the facts no longer give the name that was sent, the tables list it, or neither answer is that name. So is one with a comma in a name, different numbers in its two names, or anything in `fixed` but yes or a blank.

## How the languages are compared
Both languages have to state the same dates, numbers and listed places. These may come in any order and any number of times, except that a passage has to give its times in the same order, and as often. A template may order its fields freely.

**Times.** A figure followed by am, a.m., yb or y.b. is in the morning, and one followed by pm, p.m., yp, y.p., yh or y.h. is after noon. That holds in either language, in capitals or not, and with or without the space or the last full stop. Two times match if their figures are written alike and they're in the same half of the day, so a time never matches a bare figure. A clock time with a colon, such as 20:00, has to keep its order too.

There's one exception. In the Welsh, "am" with a space before it is read as the Welsh word, as in "rhif 9 am 2 ddiwrnod". So **write 9am**, not 9 am. That goes for the reference and the phone too, since they're in both notices.

**Numbers.** Plain figures on one line, with only spaces, a slash or a closing bracket between them, are one number, as in (0300) 123 321. Its groups have to be the same, and in the same order, so put a comma between figures that are separate numbers. A figure that belongs to a time, a listed name or a date with a named month stays out of it.

**Hyphens and blank lines.** A hyphen with a space before or after it separates a figure from a month, as in "Phase 3 - May 5". It also ends a name, as in "Holyhead - Road closed", unless the name is listed with a hyphen there. A blank line always does both.

**Capitals.** Most names need a capital, since "new road" may be just words. A weekday's full name needs none, as in "friday" or "ddydd llun". Nor does a month's full name straight after a day's figure, as in "5 ebrill", unless it's "may".

**Short weekdays.** With a capital, Mon, Tue, Tues, Wed, Thu, Thur, Thurs, Fri, Sat and Sun are weekdays in the English, and so are Mer, Gwe and Sad in the Welsh. Maw is read as Mawrth is. A longer listed name, such as Sun Street, wins.

## Limits
**You can't override a difference,** so if faithful text is misread, reword it. That happens with "Sat Nav", "In May 3 buses run", "5 May. 2000 homes" or "5 May: 0300 123 321" (where four digits are taken for the year), "nos wener" beside "friday night", and "St. Asaph" for the listed "St Asaph".

**A date or a name may wrap over one line break,** so leave a blank line between two lines that have to stay apart. Otherwise "Holyhead" above "Road closed" is Holyhead Road, and "Phase 3" above "May" is 3 May. But a month with a day straight after it, on the same line, takes no day from the line before, so "Phase 3" above "May 5" is 5 May.

**The form can't read everything,** and leaves these to the reviewer:
- It doesn't compare units, words such as "y bore", or a number that's spelled out, such as "two weeks" or "pythefnos".
- It doesn't see a place that isn't listed, or a name that needs a capital and has none, such as "love lane", "in june", "5th of june", "5 may" or "sat".
- It lets a bare Mawrth or Maw match either Tuesday or March.
- It doesn't know forms such as "5Apr" and "9 p. m.", or the last letters of B1 1AA.
- It checks the order of only times and a number's groups. So two dates may change places, and so may figures with a hyphen between them, as in 01248-123456, and hours that aren't written as times, such as "9.30" or the 8 of "8-10pm".

**Some differences get past the form,** so the reviewer has to look for them:
- Free text isn't compared with the facts. If you change the last day, a passage that says "until 9 April" is still marked as reviewed. Read the passages again after changing a fact, or leave the closure's dates out of them.
- An unlisted name passes for a listed place if it's spelled like one of that place's mutations, even in the English. With Porth listed, "ym Mhorth" passes beside "in Borth". So does "Barker Street" beside a Parker Street that never changes. Add the other place to places.csv, and the form tells them apart.
- "9.y.b." passes beside "9.p.m.", since a full stop straight after the figure hides the time. Write "9 y.b." and "9 p.m.".

**A template's wording can come out wrong,** with no warning, so read the notices after changing one:
- A trigger straight after an opening ' changes nothing, so `'I {town}'` gives "'I Bangor'". Open the quotation with ‘ or " instead.
- A heading's last word can be a trigger for a field below it, so "FFYRDD I'W CAU" becomes "FFYRDD I'W CAU'R" above Y Stryd Fawr. Give the heading a row of its own, or end it with a colon.
- A field that starts a second sentence gets no capital, as in "Take care. the A5 will be shut." Start that sentence with a word, or give it a row of its own.

**The reply, the issues and the screen** have these limits:
- A ' that the translator adds in the middle of a line, as in "Ffoniwch '+44", can be published. Delete it when you review the passage.
- A reply that's saved in the closure's folder as `for-translator.csv` is erased, since the form writes that file. Rename it to `from-translator.csv` before you put it there.
- A slip in `fixed` can't be corrected from the reply once the tables list the place. Open the closure with `--tables` naming a copy that doesn't list it, and take the corrected row. Or close the form, and change `is_fixed` in `draft.json`.
- Renaming the latest issue lets its number be used again. Copy it instead, or leave an empty folder with its old name.
- A long passage can push the review's question below the screen, where y still answers it. Page Down reaches it.

## The tables
The tables are CSV files in UTF-8, with headings on the first line.

| File | Each row has |
|-|-|
| templates.csv | A paragraph in both languages. Its fields are `{reference}`, `{streets}`, `{town}`, `{start_date}`, `{end_date}`, `{start_time}`, `{end_time}`, `{diversions}`, `{phone}`, `{reason}`, `{access}` and `{other}`. Write the plain word before a field, as in `yn {town}`. |
| places.csv | A place's English and Welsh names, with any article, as in `Mold,Yr Wyddgrug`. |
| mutations.csv | What a first letter becomes in a mutation, as in `soft,ll,l`. A blank drops the letter. Add a mutation by giving it a new name. |
| triggers.csv | A word, the mutation that it causes, and what it becomes with a name's article, as in `i,soft,i'r`. |
| joins.csv | What a word becomes before certain letters, once the name has changed, as in `yn,ng,yng`. |
| exceptions.csv | A Welsh name, or its first words, that doesn't change. `after` limits that to one trigger, and `becomes` gives a form of its own. |

## What's proved, in full
The proofs cover calls that return, so they don't rule out a panic. They take Stet's libraries, for Unicode, dates, CSV and files, on trust. Several also rely on four jobs that are only tested:
- Reading every row of the tables and the reply, and turning the tables' rows into letter rules and exceptions.
- Deciding which text is blank, and which spellings are the same name.
- Finding every place that's listed, and asking when two share a name.
- Finding the word before a name, which may be a trigger.

| About | Proved | Only tested |
|-|-|-|
| Paragraphs | Each is a template's wording in that notice's language, with each field replaced by what was entered for it. Every diversion has one, and a template is left out only if one of its fields is blank. | Their order, and that none is given twice. |
| Places | Each is written as a listed place that has the name that was typed. Every street is there, in the order that was typed, and no listed place is there twice as a street. | Adding the translator's answers to the list. |
| Dates and hours | A notice gives the day, month, year, hour and minute that were typed, and a date with slashes has its day first. Each year is from 1900 to 2099, and the last day is never before the first. | The weekday, and the spelling of each month. |
| The tables | In templates.csv and places.csv, each language is read from its own column. A template has the same fields in both languages. | That the samples change each letter as a Welsh grammar says, and that a bad row is refused. |
| Letter changes | After a trigger, a name's first letter changes as its mutation says, in the same capitals. The rest is kept, except that the next letter takes a dropped one's capital. A letter that isn't listed is left alone, and so is a road number. Each of ch, dd, ff, ng, ll, ph, rh and th changes only by a row for the whole pair. | |
| Exceptions | One that fits always wins over the letter tables, and nothing else can change a fixed name's first letter. If several fit, the longest name wins, and then the one for that very trigger. | Allowing for other shapes of apostrophe or hyphen. |
| The word before a name | A name never changes the entry before it. It can change only the template's word just before it, and only if the tables give that word another form. | Which form that takes, such as ym or i'r. |
| Short notices | Neither is longer than 160 characters as a reader sees them, though the alerts service may count a pasted accent as one more. Both name the same streets. They have the full notices' town and dates, and all their streets if both fit. If the list is cut, one more street would make one too long. There are short notices whenever both fit with just the first street and "other roads". | Their wording, copying the reference, that a cut list is the first streets and then "other roads", and that several more streets wouldn't fit either. |
| What blocks publication | Nothing is published while a passage is in one language alone or differs from its last review, a fact is refused, or an entry has no paragraph to go in. Editing never counts as a review. | That a phone with words is refused, and that a finished draft can be published. |
| Comparing the languages | Every publication checks each paragraph of the full notices against its partner, and each passage by itself, whenever it was reviewed. Two texts can't pass if one has a figure that the other lacks, or has it in the other half of the day. A figure is any word with a digit from 0 to 9, outside a listed name, and a number's groups may be spaced differently. A passage can't pass unless it has the same times, in the same order and as often. Hours such as 20.00 or 0800 aren't times. | The rest of the reading: invisible characters, where a word ends, which groups make one number, places, months and weekdays, which month a day belongs to, what a hyphen or a line break separates, the letters in 12a or a postcode, figures and times inside a name, and which figures with a colon are clock times. |
| The key y | A review is recorded, notices are published and answers are taken only at y. Taking them makes the draft just what was worked out at i. | That the form asks first, and reviews the passage that it showed. That n and Escape close the question, and no other key changes the draft meanwhile. |
| The list and the sheet | A passage is on both whenever it's stale or in one language alone. It's on the sheet, with its present wording, if its languages differ too. A place that's refused as unlisted is on the list. | Listing a paragraph or a reviewed passage whose languages differ, the sheet's rows for places, and writing both files. |
| Taking answers | Every row that the form accepts goes into the draft, and no other row changes it. No review is recorded, and no fact changes. | Which rows are accepted or have nothing new, apart from the next two rules. That they're all saved or none is. |
| A passage's answer | A passage is replaced only by the answer in a row for that passage and this reference, and only if both languages still read as that row sent them. | That this overlooks nothing but line endings. |
| A place's answer | It's taken only if the facts give the name that was sent, the tables don't list it, and it's one of the place's two names. Every answer with the same two names then has that row's capitals and `fixed`. | Splitting the facts into names, and that the notices then use the translator's names and `fixed`. |
| Issues | A new issue is given both approved notices, each for its own language's file, and both short ones or neither. It's never asked to replace a folder. | That all of an issue reaches the disk or none does, under simulated crashes, power cuts and disk failures. Seeing that nothing has changed since the last issue. |
| Saving | A form opens one closure's folder, once, and every write goes through that open folder. Whenever the form ends, short of a panic or a kill, it saves the draft once more or prints it. | That it's the draft that the screen last showed, that it survives a crash, and what happens if the folder is renamed or deleted. |

The screen is only tested, including that each box holds the language in its heading. Other tests compare the full and the short notices, word for word, with what a plain model writes. A script runs a whole session with 50,000 places, which takes a few seconds to start, and a reply with 1,000 new streets.

## For programmers
Run `stet test --fix` as you work. A change has to pass `stet prove --thorough` and `stet test --thorough --scripts`.

| Modules in src/ | What they have |
|-|-|
| draft, passage, facts, phone, calendar | What the officer enters, and what it means |
| tables, places, letters, grammar | The translator's tables, and Welsh letter changes |
| template, choices, compose, short_notice | Filling the templates, and cutting the short notices to fit |
| words, gap, lexicon, mentions and its parts | Finding the dates, times, numbers and places in a text |
| comparison, mismatch | Comparing the two languages, and wording a difference |
| approval, translator | What blocks publication, and what a translator has to do |
| worksheet, answers and its part, own_places | The translator's sheet as CSV, and which rows of the reply are taken |
| app, view and its parts, closure_folder, main | The screen and the files |

Tests are filed by rule, so times.tests follows a time from the reader to the published notice. They share the drafts and reply rows in samples.tests, the helpers that run the form in main.tests and view.tests, and the keys in test/keyboard.stet.
