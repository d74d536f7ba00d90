# Notes

## Open questions about the spec
- **Who may review a passage?** The spec names no accounts, so anyone at the form may, and no name is recorded.
- **How far does "the same dates, numbers and places" reach into free text?** It's taken to cover what a program can recognize: figures, the names of months and weekdays, and places that are in the list. A number that's spelled out ("two weeks", "pythefnos"), a unit, a place that isn't listed, and which number or date plays which part in a sentence are left to the reviewer.
- **Should these slips in free text be caught too?** Each pair passes today, and is left to the reviewer. Catching it could also refuse some faithful translations.
  - Forms that aren't known: "5Apr" and "5Meh", "9 p. m." and "9 y. b.", or "B1 1AA" and "B1 1AB".
  - "Mawrth" without "dydd" or "mis", which matches either Tuesday or March.
- **Should a reviewer be able to override a difference?** Today a faithful passage has to be reworded if it's misread, as "In May 3 buses run" and "5 May. 2000 homes" are, or if it has "St. Asaph" for the listed "St Asaph".
- **Should the form itself be in Welsh too?** Its labels and messages are in English.

## Rules that must always hold
1. The Welsh and English notices state the same dates, numbers and places, and so does each passage by itself.
2. After I edit free text in one language, nothing is published until its partner has been reviewed.
3. A pair such as ll is one letter: it changes whole or not at all, and the rest of the name is left alone.
4. A listed exception always wins over the letter tables.
5. A notice is never published in one language alone, and a published notice is never overwritten.
6. Everything that's waiting for a translator is on the translator's list.
7. What I type isn't lost, and is never silently left out of the notices.
8. A time is never published against the other half of the day, even in a passage that was reviewed earlier.
9. The same time is never reported as a difference, however each language writes it. README.md gives the ways, and the one exception.
10. Each notice states the facts that I entered, each in its own field, and in that notice's language.
11. A passage is never published with its times, or the groups of a number, in a different order in the two languages.
12. No word that I type in the phone box reaches a notice.
13. Nothing is marked as reviewed, or published, until I answer y.

## Other rules
**Facts**
- A date has its day first and a four-digit year, or is written as 2027-04-05. It may be in the past, but the last day can't be before the first.
- The daily hours need both times or neither, and may run overnight.
- A phone with words isn't put on the translator's list, since the officer can mend it. "9 am" counts as having one.
- A place that isn't listed blocks publication, and goes on the translator's list.
- Where places share a name, the officer gives the other name or both, as in `Church Street / Heol yr Eglwys`.

**Reviews**
- One review covers both languages of a passage, and is refused while their dates, numbers or places differ.
- A passage that's put back to exactly its reviewed wording, or cleared in both languages, needs no review.
- A box that has only spaces or invisible characters is blank.
- Free text is published as it's written, with no letter changes. A control character in it blocks publication.

**Comparing the languages**
- Order and repetition count only for a passage's times and within one number, so a template may order its fields freely. There's no way to override a difference, so the text has to be reworded.
- Figures have to be written alike, so 9:00 doesn't match 09:00. Three with hyphens between, as in 5-4-2027, are one figure.
- Plain figures on one line, with only spaces, slashes or closing brackets between them, are one number, whose groups have to be the same and in the same order. So 5/4/2027 matches 5 / 4 / 2027. That goes for a finished paragraph too, even across two fields.
- A figure stays out of such a number if it belongs to a time, a listed name or a date with a named month, or if it isn't just digits, as 1.5 and 12a aren't. After a month with no day, a year is four digits that start with 19 or 20.
- One letter after a figure is part of it, as in 12a. So are all the letters of a code such as T12AB, or of a postcode that starts with two letters.
- A day, its month and its year are compared as one date. Beside a figure, a month may be cut short to three letters or more. But "Hyd 5" means "until 5", so October there is "Hyd. 5" or "5 Hyd".
- A listed name stands for another's mutation only if the word before makes that change. So "i Borth" may be Porth, and "yn Borth" may not.
- A time's figure is never a day or a year, so "May 9 pm" is a month and a time. A time counts even where it's part of a listed name, as in "Junction 9 pm", but a listed road number such as A5 isn't a time's figure.
- A clock time runs from 0:00 to 24:00, so a scale such as 1:1250 isn't one.
- A weekday's full name needs no capital, and that includes "fridays". Nor does a month's, in any mutation, straight after a day's figure, except that "may" is just a word. So "5 mai" is a date, and "5th of june" isn't.
- With a capital, Mon, Tue, Tues, Wed, Thu, Thur, Thurs, Fri, Sat and Sun are weekdays in the English, and Mer, Gwe and Sad are in the Welsh, unless they're in a listed name. Maw is read as Mawrth is, in either language and any mutation.
- A short weekday in the reference counts in both languages of its paragraph, so TRO-SAT-12 can be published. It doesn't in a passage that quotes the reference.
- Any other name counts only if it has a capital, unless it's listed with none. So "May" counts as the month, even at the start of a sentence.

**Templates and tables**
- A paragraph is left out if one of its fields is blank and optional, and is repeated for each diversion.
- Only a template's own word is a trigger. A name that comes straight after another field is written just as it's listed.
- In a list of places, only the first and the one after "a" can change their letters. A road number such as B4366 never does.
- If several exceptions fit, the longest name wins, and then the one for that very trigger. An exception fits in any capitals, and with either shape of apostrophe or hyphen.
- Invisible characters in the tables, such as soft hyphens, are dropped.
- The form won't start if a table lacks its headings or has a bad row, such as a name with a comma, or a pair of names whose numbers differ, as 23a and 23b do.
- Templates are taken to come from a translator, so changing one needs no review.

**Files**
- One form at a time can have a closure open, and it saves over any change that's made to draft.json meanwhile.
- The draft is saved every half second and at exit. If that last save fails, the draft is printed.
- Publishing the same notices as the latest issue doesn't make a new one.
