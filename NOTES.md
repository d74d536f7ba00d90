# Notes

## Open questions about the spec
- **Is "Betws - y - coed" the listed Betws-y-coed?** It's taken to be, since that name is listed with a hyphen at each of those points, though with no spaces.
- **Should a spaced hyphen or a blank line keep a year from the date before it?** They're taken not to, since a dash doesn't. So "5 May - 2000 homes" is read as 5 May 2000.

## Rules that must always hold
1. The Welsh and English notices state the same dates, numbers and places, and so does each passage by itself.
2. After I edit free text in one language, nothing is published until its partner has been reviewed.
3. A pair such as ll is one letter: it changes whole or not at all, and the rest of the name is left alone.
4. A listed exception always wins over the letter tables.
5. A notice is never published in one language alone, and a published notice is never overwritten.
6. Everything that's waiting for a translator is on the translator's list.
7. What I type isn't lost, and is never silently left out of the notices.
8. A time is never published against the other half of the day, even in a passage that was reviewed earlier.
9. The same time is never reported as a difference, however each language writes it. README.md gives the ways, and the one exception.
10. Each notice states the facts that I entered, each in its own field, and in that notice's language.
11. A passage is never published with its times, or the groups of a number, in a different order in the two languages.
12. No word that I type in the phone box reaches a notice.
13. Nothing is marked as reviewed, or published, until I answer y.
14. An answer never replaces a passage that I've changed since it was sent.
15. Taking answers never counts as a review.
16. Nothing is taken until I answer y. Then every good row is kept, or after a crash none is, and a refused row changes nothing.
17. No short notice is longer than 160 characters.
18. The full notices have every street, and read the same whatever happens to the short ones.
19. A form never changes another closure's files.
20. When I quit, what the form last showed is saved or printed.
21. A place's earlier answer never overrides its correction.

## Other rules
**Facts**
- A date has its day first and a four-digit year, or is written as 2027-04-05. Its year has to be from 1900 to 2099. It may be in the past, but the last day can't be before the first.
- The daily hours need both times or neither, and may run overnight.
- A phone with words isn't put on the translator's list, since the officer can mend it. "9 am" counts as having one.
- A place that isn't listed blocks publication, and goes on the translator's list.
- Streets can't give the same place twice, under either name, and that isn't put on the translator's list. Two places may share a name, and a diversion may repeat a street. A name that isn't listed is seen to be repeated only once it's been answered.
- Where places share a name, the officer gives the other name or both, as in `Church Street / Heol yr Eglwys`.

**Reviews**
- Anyone at the form may review, and no name is recorded.
- One review covers both languages of a passage, and is refused while their dates, numbers or places differ.
- A passage that's put back to exactly its reviewed wording, by hand or by an answer, needs no review. Nor does one that's cleared in both languages.
- A box that has only spaces or invisible characters is blank.
- Free text is published as it's written, with no letter changes. A control character in it blocks publication.

**Comparing the languages**
- Figures have to be written alike, so 9:00 doesn't match 09:00. Three with hyphens between, as in 5-4-2027, are one figure.
- What's between a number's groups doesn't count, so 5/4/2027 matches 5 / 4 / 2027. In a finished paragraph, a number can run across two fields.
- Only digits are plain, so 1.5, 12a and 20mph stay out of the number beside them. After a month with no day, a year is four digits that start with 19 or 20.
- One letter after a figure is part of it, as in 12a. So are all the letters of a code such as T12AB, or of a postcode that starts with two letters.
- A day, its month and its year are compared as one date. Beside a figure, a month may be cut short to three letters or more. But "Hyd 5" means "until 5", so October there is "Hyd. 5" or "5 Hyd".
- A hyphen with a space before or after it, or a blank line, separates a figure from a month as a dash does. Neither separates a figure from am or pm.
- A name isn't read across a blank line, or across such a hyphen unless it's listed with a hyphen there. It may be written without its hyphens.
- A hyphen that starts a line counts as having a space before it. One that ends a line, straight after a word, is just a wrap.
- A month with a day after it on the same line takes no day from the line before. That includes "May the 5th" and "May 5/6".
- A listed name stands for another's mutation only if the word before makes that change. So "i Borth" may be Porth, and "yn Borth" may not.
- A time's figure is never a day or a year, so "May 9 pm" is a month and a time. A time counts even where it's part of a listed name, as in "Junction 9 pm", but a listed road number such as A5 isn't a time's figure.
- A clock time runs from 0:00 to 24:00, so a scale such as 1:1250 isn't one.
- With no capital, "fridays" is a weekday, and "5 mai", "5 fehefin" and "5/6 june" have a month.
- Like Mawrth, Maw is known in either language and any mutation. Mer, Gwe and Sad aren't known when mutated, since Fer and We are words.
- A short weekday in the reference counts in both languages of its paragraph, so TRO-SAT-12 can be published. A passage that quotes it is refused.
- A place that's listed with no capital needs none. "May" counts as the month, even at the start of a sentence.

**Templates and tables**
- A paragraph is left out if one of its fields is blank and optional, and is repeated for each diversion.
- Only a template's own word is a trigger. A name that comes straight after another field is written just as it's listed.
- In a list of places, only the first and the one after "a" can change their letters. A road number such as B4366 never does.
- If several exceptions fit, the longest name wins, and then the one for that very trigger. An exception fits in any capitals, and with either shape of apostrophe or hyphen.
- Invisible characters in the tables, such as soft hyphens, are dropped.
- The form won't start if a table lacks its headings or has a bad row, such as a name with a comma, or a pair of names whose numbers differ, as 23a and 23b do.
- Templates are taken to come from a translator, so changing one needs no review.

**Short notices**
- Streets are left off from the end, no more than need be, and nothing else is ever cut.
- Both lose the same streets, so one may leave off a street that it had room for. If either can't fit, there's neither.
- A character is what a reader sees as one, so a letter and a loose accent after it count once.
- A line break in the reference, which only an edit to draft.json can put there, is written as a space.
- A fact that can't be used yet is shown by its title, as in the full notices.

**The translator's sheet and reply**
- A place that's typed in several spellings, such as "Farrar Road" and "farrar road", has one row. A template whose own wording disagrees has none.
- If the facts give a new street by both of its names, it has two rows. Both are taken if their answers are the same, and both are refused if they differ in `fixed` or in capitals.
- A place's row that's taken replaces the capitals and `fixed` of every earlier answer with the same two names, whichever name that was sent under. It has nothing new only if none of them differs from it. Before shows each answer that it replaces.
- A passage has to read exactly as it was sent, spaces included. One that was changed and then put back does.
- Spaces around a heading, a reference, an item or `fixed` don't count. Only `fixed` may be in any capitals.
- The whole reply is refused if it has one of the seven headings twice, or a row with more or fewer cells than there are headings.
- A row with another closure's reference doesn't count as a second row for a passage or a place. One with a blank answer does.
- A place's row is refused if its two sent cells have different names.
- `fixed` belongs to the whole Welsh name, so it covers another place with that very name, and not a longer one. An exception that's listed for one trigger overrides it only after that trigger.
- An answered place stays with the closure if the facts stop giving it, or the tables come to list it. If they list it with another partner, the officer chooses, as for any shared name.

**Files**
- One form at a time can have a closure open. At its next save, it saves over any change that's made to draft.json meanwhile.
- The form follows its folder to a new name, though its messages give the old one. If the folder is deleted, it says that it can't save, and publishes nothing.
- The reply or the latest issue may be a link that gives another name in the folder, such as `reply-2.csv`. No other link in the folder is followed.
- The draft is saved within half a second of an edit, and always at exit. If that last save fails, the draft is printed.
- Publishing the same full notices as the latest issue doesn't make a new one, or add short notices to it.
