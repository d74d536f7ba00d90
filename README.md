# Bilingual public notice form

A full-screen terminal form for road closures. An officer enters the streets, dates and diversions once, and it writes matching Welsh and English notices. It keeps track of which free text has gone stale, and lists what still needs a translator.

    stet build
    tmp/main closures/love-lane

The argument is a folder for one closure, which is made if it's new. The tables are read from `./tables`, or from the folder after `--tables`, when the form starts.

| Page | What you do there |
|-|-|
| F1 Facts | Type the facts. Name places in either language, with commas between. Down and Enter choose a suggested place. |
| F2 Free text | Write the Welsh and English side by side. Ctrl-R and then y marks a passage as reviewed. |
| F3 Notices | Read both notices. p and then y publishes them. |
| F4 To do | See what's in the way of publishing. |

Tab goes to the next box, Ctrl-T goes to the next page and Ctrl-Q quits. To try it, type `T1`, `Love Lane, High Street`, `Bangor`, `5/4/2027` and `9/4/2027`, with Enter after each, and press F3, p and y. The Welsh notice says "ar Lôn Cariadon a'r Stryd Fawr ym Mangor".

The closure's folder has `draft.json`, which is saved as you type, and `for-translator.txt`, which is kept up to date with it. Each publication adds a folder such as `issue-1`, with `welsh.txt` and `english.txt`.

## Times
A figure followed by am, a.m., yb or y.b. is a morning time, and one followed by pm, p.m., yp, y.p., yh or y.h. is after noon. That holds in either language, in capitals or not, and with or without the space or the last full stop. Two times match if their figures are written alike and they're in the same half of the day. A time never matches a bare figure, and words such as "y bore" are left to the reviewer.

There's one limit. In the Welsh, a plain "am" with a space before it is read as the Welsh word, as in "rhif 9 am 2 ddiwrnod". So **write 9am**, not 9 am. That goes for the reference and the phone too, since they're in both notices.

## The tables
These are CSV files in UTF-8. Those in tables/ are samples, so have a translator and a legal officer check them before real use.

| File | Each row has |
|-|-|
| templates.csv | A paragraph in both languages. Its fields are `{reference}`, `{streets}`, `{town}`, `{start_date}`, `{end_date}`, `{start_time}`, `{end_time}`, `{diversions}`, `{phone}`, `{reason}`, `{access}` and `{other}`. Write the plain word before a field, as in `yn {town}`. |
| places.csv | A place's English and Welsh names, with any article, as in `Mold,Yr Wyddgrug`. |
| mutations.csv | What a first letter becomes in a mutation, as in `soft,ll,l`. A blank drops the letter. Add a mutation by giving it a new name. |
| triggers.csv | A word, the mutation that it causes, and what it becomes with a name's article, as in `i,soft,i'r`. |
| joins.csv | What a word becomes before certain letters, once the name has changed, as in `yn,ng,yng`. |
| exceptions.csv | A Welsh name, or its first words, that doesn't change. `after` limits that to one trigger, and `becomes` gives a form of its own. |

## How sure it is
**Proved**
- Nothing is published while a passage is in one language alone, or has wording that differs from its last review. Editing never counts as a review.
- Nothing is published while the form refuses a fact, or while an entry has no paragraph to go in.
- A template has the same fields in both languages.
- A name that begins with ch, dd, ff, ng, ll, ph, rh or th is left alone by a mutation that has no row for that pair. A mutation keeps the rest of the name, unless it drops the first letter. Which letter it gives is only tested.
- After a trigger, a name that has an exception is written as an exception says, whatever the letter tables say. Matching names to exceptions is only tested.
- A passage is on the translator's list whenever it's stale or in one language alone. Writing that list out is only tested.

**Checked at every publication**
- Each finished paragraph states the same dates, numbers and places as its partner. It's proved that this check can't be skipped. Finding them in the text is only tested, and NOTES.md says what it can't find.
- Each passage gives the same times in both languages, whenever it was reviewed and whatever its template says. It's proved that this check can't be skipped either. Reading the times is only tested, with each spelling against every other, and beside dates and names.

**Only tested**
- Reading the facts and the tables, filling the templates, and the screen.
- That a finished draft can be published, with any listed places and any dates.
- Saving the draft, and that both notices appear or neither does, under simulated crashes, power cuts and disk failures.
- A whole session with 50,000 places, which takes a few seconds to start.

## The code
| Modules in src/ | What they have |
|-|-|
| draft, passage, facts, calendar | What the officer enters, and what it means |
| tables, places, letters, grammar | The translator's tables, and Welsh letter changes |
| template, compose | Filling the templates |
| words, lexicon, mentions | Finding and comparing dates, numbers and places |
| approval, translator | What blocks publication, and what a translator has to do |
| app, view and its parts, closure_folder, main | The screen and the files |
