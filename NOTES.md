# Notes

## Rules that must always hold
README.md's limits give the known cases in which the form falls short of these.

1. The Welsh and English notices state the same dates, numbers and places, and so does each passage by itself, whenever it was reviewed. A time is never published against the other half of the day, and a passage never has its times, or the groups of a number, in a different order in the two languages.
2. The same time is never reported as a difference, however each language writes it. README.md gives the ways, and the one exception.
3. Each notice states the facts that I entered, each in its own field, and in that notice's language. The full notices have every street, and nothing that I type is silently left out of them.
4. No word that I type in the phone box reaches a notice.
5. No short notice is longer than 160 characters.
6. A pair such as ll is one letter: it changes whole or not at all, and the rest of the name is left alone.
7. A listed exception always wins over the letter tables.
8. After free text is edited in one language, nothing is published until its partner has been reviewed. Taking answers never counts as a review.
9. Nothing is marked as reviewed, published or taken until I answer y.
10. A notice is never published in one language alone, and a published notice is never overwritten.
11. Everything that's waiting for a translator is on the translator's list.
12. An answer never replaces a passage that I've changed since it was sent, and a place's earlier answer never overrides its correction.
13. When I take answers, every good row is kept, or after a crash none is. A refused row changes nothing.
14. What I type isn't lost. When I quit, what the form last showed is saved or printed.
15. A form never changes another closure's files.

## Other rules
**Facts**
- A date has its day first and a four-digit year, or is written as 2027-04-05. It may be in the past, but the last day can't be before the first.
- The daily hours need both times or neither, and may run overnight.
- A phone with words, or a street that's given twice, isn't put on the translator's list, since the officer can mend it.
- A street counts as given twice under either of its names, but one that isn't listed is seen to be repeated only once it's been answered. A diversion may repeat a street.
- Where places share a name, the officer gives the other name or both, as in `Church Street / Heol yr Eglwys`.

**Reviews**
- One review covers both languages of a passage, and is refused while their dates, numbers or places differ.
- A passage that's put back to exactly its reviewed wording, by hand or by an answer, needs no review. Nor does one that's cleared in both languages.
- A box that has only spaces or invisible characters is blank.
- Free text is published as it's written, with no letter changes. A control character in it blocks publication.

**Comparing figures**
- Figures have to be written alike, so 9:00 doesn't match 09:00. Three with hyphens between, as in 5-4-2027, are one figure.
- What's between a number's groups doesn't count, so 5/4/2027 matches 5 / 4 / 2027. Only digits make a group, so 1.5, 12a and 20mph stay out of the number beside them. In a finished paragraph, a number can run across two fields.
- One letter after a figure is part of it, as in 12a. So are all the letters of T12AB, or of a postcode that starts with two letters.
- A time's figure is never a day or a year, so "May 9 pm" is a month and a time. A time counts even where it's part of a listed name, as in "Junction 9 pm", but a listed road number such as A5 isn't a time's figure.
- A clock time runs from 0:00 to 24:00, so a scale such as 1:1250 isn't one.

**Comparing dates and names**
- A day, its month and its year are compared as one date. After a month with no day, a year is four digits that start with 19 or 20.
- Beside a figure, a month may be cut short to three letters or more. But "Hyd 5" means "until 5", so October there is "Hyd. 5" or "5 Hyd".
- A spaced hyphen or a blank line doesn't keep a year from its date, or a figure from am or pm. So "5 May - 2000 homes" is read as 5 May 2000.
- A hyphen that starts a line counts as spaced. One that ends a line, straight after a word, is just a wrap.
- A name may be written without its hyphens, or with spaces around them. So "Betws y coed" and "Betws - y - coed" are both the listed Betws-y-coed.
- A month that has its own day on its line, and so takes none from the line before, may have it as in "May the 5th" or "May 5/6".
- A listed name stands for another's mutation only if the word before makes that change. So "i Borth" may be Porth, and "yn Borth" may not.
- With no capital, "fridays" is a weekday, "5 mai", "5 fehefin" and "5/6 june" have a month, and a place that's listed with no capital is that place. "May" counts as the month, even at the start of a sentence.
- Like Mawrth, Maw is known in either language and any mutation. Mer, Gwe and Sad aren't known when mutated, since Fer and We are words.
- A short weekday in the reference counts in both languages of its paragraph, so TRO-SAT-12 can be published. A passage that quotes it is refused.

**Templates and tables**
- A paragraph is left out if one of its fields is blank and optional, and is repeated for each diversion.
- Only a template's own word is a trigger. A name that comes straight after another field is written just as it's listed.
- In a list of places, only the first and the one after "a" can change their letters.
- An exception fits in any capitals, and with either shape of apostrophe or hyphen.
- Invisible characters in the tables, such as soft hyphens, are dropped.
- The form won't start if a table lacks its headings or has a bad row, such as a name with a comma, or a pair of names whose numbers differ, as 23a and 23b do.
- Templates are taken to come from a translator, so changing one needs no review.

**Short notices**
- A line break in the reference, which only an edit to draft.json can put there, is written as a space.
- A fact that can't be used yet is shown by its title, as in the full notices.

**The translator's sheet and reply**
- A place that's typed in several spellings, such as "Farrar Road" and "farrar road", is on the list in each of them, but has one row on the sheet. A template whose own wording disagrees has no row.
- If the facts give a new street by both of its names, it has two rows. Both are taken if their answers are the same, and both are refused if they differ in `fixed` or in capitals.
- A place's row has nothing new only if no earlier answer with the same two names differs from it. Before shows each answer that it replaces.
- A passage has to read exactly as it was sent, spaces included. One that was changed and then put back does.
- Spaces around a heading, a reference, an item or `fixed` don't count. Only `fixed` may be in any capitals.
- The whole reply is refused if it has one of the seven headings twice, or a row with more or fewer cells than there are headings.
- A row with another closure's reference doesn't count as a second row for a passage or a place. One with a blank answer does.
- A place's row is refused if its two sent cells have different names.
- `fixed` belongs to the whole Welsh name, so it covers another place with that very name, and not a longer one. An exception that's listed for one trigger overrides it only after that trigger.
- An answered place stays with the closure if the facts stop giving it, or the tables come to list it. If they list it with another partner, the officer chooses, as for any shared name.

**Files**
- One form at a time can have a closure open. It saves the draft within half a second of an edit, over any change that's been made to draft.json meanwhile.
- If the folder is renamed, the form's messages still give the old name. If it's deleted, the form says that it can't save, and publishes nothing.
- The reply or the latest issue may be a link that gives another name in the folder, such as `reply-2.csv`. No other link in the folder is followed, so a closure whose draft.json is a link doesn't open.
