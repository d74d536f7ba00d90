# Notes

## Open questions about the spec
- **Who may review a passage?** The spec names no accounts, so anyone at the form may, and no name is recorded.
- **How far does "the same dates, numbers and places" reach into free text?** It's taken to cover what a program can recognize: figures, the names of months and weekdays, and places that are in the list. A number that's spelled out ("two weeks", "pythefnos") and a place that isn't listed are left to the reviewer.

## Rules that must always hold
1. The Welsh and English notices state the same dates, numbers and places.
2. After I edit free text in one language, nothing is published until its partner has been reviewed.
3. A pair such as ll is one letter: it changes whole or not at all, and the rest of the name is left alone.
4. A listed exception always wins over the letter tables.
5. A notice is never published in one language alone, and a published notice is never overwritten.
6. Everything that's waiting for a translator is on the translator's list.
7. What I type isn't lost, and is never silently left out of the notices.
