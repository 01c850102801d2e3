# Notes

## Rules that must always hold
1. An article is moved only if it's a whole leading word in my entry's own language, and I haven't marked the entry exempt.
2. No key is stripped down to nothing.
3. Entries with equal strict keys always have equal loose keys.
4. A name gets the same keys whichever of my tables' spellings it uses, including "&" or my word for it wherever that stands as a word of its own. It keeps its loose key when I type the spelling without its accents. README.md's limits give the exceptions.
5. The display form loses nothing that I wrote, apart from extra spaces.
6. If I file a display form again, with its entry's language, kind and exemption, I get the same keys, and the same display form apart from extra spaces.
7. The steps that I'm shown lead to the form that I'm given.
8. A dotted letter is never taken for "&", in an entry or in a listed phrase, unless I listed it for "&" with its period.
9. Listed phrases that differ only in equivalent words count as one spelling, as standards or as variants, and in general rows or a language's.
10. In a catalog, every entry that isn't blank is a member of exactly one group, and entries with equal strict keys are never parted.
11. Entries share a group only through their keys and my references, and the reason that I'm given is true.
12. The order of my list and of my decisions changes no group, heading, reason or see line, nor whether the call is refused.
13. No see line reads exactly as its heading does.

## Other rules
### Leading articles
- At most one article moves, and it stays if nothing visible follows it. A step says why an article stays.
- An exempt entry's article doesn't move, and it's never inverted. It's exempt from nothing else.
- A joined article can be written with any style of apostrophe or hyphen, but not a dash. If a word begins with two that are listed, the shorter moves.
- For an article before "&", the next word is found as in a key, so punctuation around it doesn't matter ("The (And) Sign", "Die Und-Verknüpfung"). A spelling of several words counts if they all follow.
- The lone letter or sign that keeps a one-letter article can have a comma or 's on it ("A J's Diner"). It's read in its ordinary form, so the article moves before "½" or "…".

### Inverted entries
- Spaces beside the comma or the round brackets don't matter, nor does the article's case or its style of apostrophe or hyphen.
- The comma and the brackets can be any characters whose ordinary forms they are, such as full-width ones, but not part of a character, as in "🄁". A trademark sign is visible here, so "Hobbit, The™" isn't inverted.
- An entry isn't inverted if the brackets hold one letter alone, which is a label ("The Merger (A)"), or if nothing visible comes before the comma or brackets ("(The)").
- The keys lose just one article, and one comma or pair of brackets, and are then made as after a leading article that moves. So "A Team, The" is "a team", "Hobbit, The, The" is "hobbit the", and "!!!,, The" and "!!!, (The)" are both "!!!,".
- The filing's `article` is none, since none moved. The keys' steps name it, in a `:dropped_last_article`.

### Words in keys
- Invisible characters, which include control characters, never change a key. The display form keeps them. It has single spaces between its words, and none before anything visible.
- Apostrophes are dropped. Other punctuation, and ™, ℠, ® and ©, separate words. &, #, %, @ and symbols such as + and $ are words of their own.
- Ligatures, fractions and full-width letters count as their ordinary forms. A fraction or a raised digit is a separate word from a number before it, so "10²" isn't "102".
- An entry that has no words, such as "!!!", keeps its marks as its keys.
- The strict key keeps accents, and marks such as Hindi's vowel signs. Dropping accents also changes some letters and digits, such as æ, ø and ٣.
- Libraries' romanization marks count as accents. Those are ʹ, ʺ, ʾ, ʿ and the half marks U+FE20 to U+FE2F. A letter with one is still one letter among initials, so "M. ʿA. Khan" matches "M. A. Khan" loosely.

### Initials
- Single letters are joined only in scripts that have case. Between them can be periods and spaces, or else periods, hyphens, en dashes, slashes and asterisks without a space. Other punctuation ends the run, and a group that's written without spaces stays by itself ("A.B.C. S.A.").
- The last initial can have 's on it, and a period before 's doesn't end a word. So "B. J.'s" and "B J's" match "BJ's", and "Dr.'s" matches "Dr's".
- A dotted letter that would otherwise mean "&" is a word of its own, which I can list for something else ("E." for "Este"). A language's own "E." still overrides a general "e".
- A dotted letter stays an initial in a language whose own row takes "&" from the letter's general row, so the German "E. Merck" is "e merck" with and / & / e and a German und / &.
- A letter that I list for "&" with its period means "&" without it too, and so do its retypings either way. A letter that I also list as a legal ending is that ending with or without a period.

### Legal endings
- Endings are peeled one after another, and a word for "&" that goes with one is written "&". So "Tiffany and Company" is "tiffany, & co".
- If an organization's words, after any article, are all endings and any "&" that goes with them, the first is the name ("The Limited, Inc."). There are two exceptions:
  - A one-letter article directly before them is the name, and stays as an initial, so "A Corp." is "a, corp". A comma or a trademark sign doesn't come between them ("A ® Corp."), and a joined article such as "L'" isn't one letter. The steps of "A & Co." give the "&" as the reason that its A stays.
  - Marks before them are the name if a space follows the marks, less one comma of any width at their end. So "!!!, Incorporated" is "!!!, inc", while "(Limited)" is "limited". An article before the marks moves even if "&" follows them ("The !!! & Co."). In "A - Inc." and an exempt "The !!! Inc.", the first word stays, so it's the name and the marks are punctuation.

### Tables
- The order of my rows changes no filing, and nor do another language's rows.
- A language tag's case doesn't matter. An entry whose language is blank or unlisted has no articles, and uses the general rows.
- For rule 9, words are equivalent if they're one-word spellings with the same standard in the entry's language, so "US Navy" covers "USA Navy". A German und / & parts a general "Johnson & Johnson" from "Johnson and Johnson" in German, unless their rows also share a spelling.
- Where one standard is written in two ways that give different keys ("US Navy" and "USA Navy", with "United States" for both words), keys use that of the language's own row, and then the first by code point.

### Retypings
- A retyping works as if I'd listed it in the same row, also as a word for "&". Keys use the row's standard with any accents that it has, so "BOMBARDIER LTEE" is "bombardier, ltée".
- A retyped word counts inside a listed phrase or a standard. With "Univ." for "Université", a listed "Université de Montréal" covers "Universite de Montréal", and a standard "Universite Laval" gives the key "univ laval", to its variants too. But two listed phrases that differ only in a retyping keep their own standards.
- The retypings of a language's words for "&" don't count if they'd change how listed initials are read so that two spellings clash ("P e G" and "P, e, G", with "é" for "&"). Those with no accent and those in Turkish capitals don't stop each other.
- A capital I in a listed spelling can be an i or an ı, so "Işık" covers "IŞIK" and "Inc." covers "İNC.". All of one spelling's are taken the same way.

### Catalogs
- A group with no members is left out. Repeats are members too, and members that tie in filing order go by position.
- A heading or a see line is the commonest display form, then one with a lower-case letter, and then the first in filing order. Display forms are counted by their text, whatever the entries' languages, kinds or keys. For a final name, each reference to it counts once, repeats and references from itself included, and the list doesn't count.
- Where filing order can't choose a heading, a see line or a reference, the entry's own text does, and then its language, kind and exemption.
- A digit, for spacing, is a decimal digit of any script. A lower-case letter can be of any script too, but "º" and "ª" aren't ones.
- Rule 13 leaves a see line out after it's chosen, so no other display form with that loose key takes its place.
- An explanation follows references all the way to the final name, by the fewest, and then by those first in filing order. If a reference leads from the member's own name it starts there, even where the member's keys already join it to the heading. Otherwise, if references are needed, it starts from a name that its keys join it to.
