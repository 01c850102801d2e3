# Notes

## Rules that must always hold
1. An article is moved only if it's a whole leading word in my entry's own language, and I haven't marked the entry exempt.
2. No key is stripped down to nothing.
3. Entries with equal strict keys always have equal loose keys.
4. A name gets the same strict key whichever of my tables' spellings it uses, so "The Smith & Sons Co., Ltd." sits beside "Smith and Sons Company Limited". README.md lists the exceptions to this rule and the next.
5. A name gets the same keys whether I write "&" or my tables' word for it, wherever in the name it stands as a word of its own.
6. The display form loses nothing that I wrote, apart from extra spaces.
7. The steps that I'm shown lead to the form that I'm given.
8. A name that uses one of my listed endings or equivalents keeps its loose key when I type that spelling without its accents, apart from the limits in README.md.
9. In a catalog, every entry that isn't blank is a member of exactly one group, and entries with equal strict keys are never parted.
10. Entries share a group only through their keys and my references, and the reason that I'm given is true.
11. The order of my list and of my decisions changes no group, heading, reason or see line, nor whether the call is refused.
12. If I file a display form again, with its entry's language, kind and exemption, I get the same keys, and the same display form apart from extra spaces.
13. A dotted letter is never taken for "&", in an entry or in a listed phrase, unless I listed it for "&" with its period.
14. Listed phrases that differ only in equivalent words count as one spelling, as standards or as variants, and in general rows or a language's.
15. No see line reads exactly as its heading does.

## Other rules
### Articles
- At most one article moves. It stays if nothing visible follows it.
- The caller marks an entry as exempt. Its article then doesn't move, and it's never inverted. It's exempt from nothing else.
- An entry is inverted if it ends with one of its language's articles, after a comma or in round brackets. One letter alone in brackets is a label. The keys leave that article out, with its comma or brackets, and are made as they are after a leading article that moves. The display form stays as written, and so does a first word that's an article too.
- A last word is still an article if my tables also list it as a spelling, since the article is settled first. So in French, "Lafayette, LA" and "Lafayette (LA)" have the key "lafayette" even if I list "LA" for "Louisiane".
- An entry isn't inverted if nothing visible comes before the comma or the brackets, because of rule 2. So ", The" and "(The)" have the keys "the".
- An inverted entry loses just one article, and one comma or one pair of brackets. So "Hobbit, The, The" is "hobbit the", and "!!!,, The" and "!!!, (The)" are both "!!!,".
- The comma and the brackets can be any characters whose plain forms they are, such as full-width ones, but not part of a character, as in "🄁". A trademark sign is visible and isn't a space here, so "Hobbit, The™" isn't inverted.
- The L' of "L'Étranger" is a whole word only if the table lists it with its apostrophe. The same goes for "al-" and its hyphen.
- In README.md's rule for an article before "&", the next word is found as in a key, so punctuation around it doesn't matter ("The (And) Sign", "Die Und-Verknüpfung"). A spelling of several words counts if they all follow.
- A one-letter article before a lone letter or sign is an initial, and stays ("A B C Paper" and "A J's Diner", but also "A C Primer"). Characters count as their plain forms there too, so it moves before "½" or "…".
- A joined article can be written with any style of apostrophe or hyphen, but not a dash. If a word begins with two that are listed, the shorter moves.
- A word with punctuation attached isn't an article, as in "A. A. Milne", "Smith, A." or a title that opens with a quotation mark. An inverted entry's comma or brackets don't count as attached.
- Only a language tag's first part counts, in any case, so "en-GB" and "EN" are one language. An entry whose language is blank or unlisted has no articles, and uses the general rows.

### Words in keys
- The loose key is the strict key without its legal ending or its accents.
- Case is ignored in the same way in every language, so the Turkish "KIRMIZI" and "Kırmızı" match only loosely, unless I list the word.
- Invisible characters, which include control characters, never change a key. The display form keeps them, but not a space that comes before anything visible.
- Apostrophes are dropped. Other punctuation, and ™, ℠, ® and ©, separate words, so "Wal-Mart" doesn't have the keys of "Walmart" unless a table says so. A catalog joins them by spacing.
- &, #, %, @ and symbols such as + and $ are words of their own. Ligatures, fractions and full-width letters count as their plain forms. A fraction or a raised digit is a separate word from a number before it, so "10²" isn't "102".
- An entry that has no words, such as "!!!", keeps its marks as its keys.
- Single letters in a row are joined as initials, in scripts that have case. Between them can be periods and spaces, or else periods, hyphens, en dashes, slashes and asterisks without a space. Other punctuation ends the run, and a group that's written without spaces stays by itself ("A.B.C. S.A.").
- The last initial can have 's on it, and a period before 's doesn't end a word. So "B. J.'s" and "B J's" match "BJ's", and "Dr.'s" matches "Dr's".
- A letter that the tables equate with "&" is an initial only if it's dotted ("Y. P. F.") or tied to another letter ("Y-P-F"). Anywhere else it means "&" ("P y G"), so "Y P F" has the keys of "& P F" and doesn't match "YPF".
- A dotted letter that would otherwise mean "&" is a word of its own, which I can list for something else ("E." for "Este"). A language's own "E." still overrides a general "e", as any of its spellings does.
- A dotted letter stays an initial in a language whose own row takes "&" from the letter's general row, so the German "E. Merck" is "e merck" with and / & / e and a German und / &.
- A letter that I list for "&" with its period means "&" without it too, and so does its plain form either way. A letter that I also list as a legal ending is that ending with or without a period.
- Rule 5 doesn't cover a letter that I list with its period, such as "u.", which is still an initial after an article or beside another letter. Nor does it cover a word for "&" that's also an article, where an article could stand.
- One-word spellings with the same standard stand for each other inside a listed phrase, so "US Navy" covers "USA Navy".
- Dropping accents also makes some letters and digits plain, such as æ, ø and ٣.
- A letter with a romanization mark is still one letter among initials, as one with any accent is. So "M. ʿA. Khan" matches "M. A. Khan" loosely.
- The longest listed spelling wins. Equivalents don't apply inside a legal ending, apart from the words for "&".

### Legal endings
- Endings are peeled one after another. An "&" or its equivalent always goes with the ending after it, so "Tiffany and Company" is "tiffany, & co", and "Generación Y S.A." loosely matches "Generación".
- Initials are joined before endings are peeled, so "Acme U. S. A." keeps its "S. A.". "AT&T S. A." and "J. P. L. L. C." have no ending either, though "AT&T S.A." and "J. P., L. L. C." do.
- A listed ending doesn't cover other groups of its initials, so callers list both "Sp. z o.o." and "Sp. z o. o.".
- An ending that's all that's left is the name, and isn't peeled or unified ("The Limited, Inc."), unless README.md makes a letter or marks before it the name.
- A comma or a trademark sign doesn't come between a one-letter article and its endings ("A ® Corp."). A joined article such as "L'" isn't one letter. The steps of "A & Co." give the "&" as the reason that its A stays.
- Marks before legal endings are the name even where "&" would keep the article before them, so "The !!! & Co." moves its "The" and doesn't match "The ??? & Co.". In "A - Inc." and an exempt "The !!! Inc.", the first word isn't an article, so it's the name and the marks are punctuation.
- Marks that are the name lose one comma, which can be a full-width one.

### Tables and order
- Tables are refused if a spelling has two standards or no words, an article isn't one word, or a language is blank.
- Rule 14 goes by the words that are equivalent in the entry's language. So a German und / & parts a general "Johnson & Johnson" from "Johnson and Johnson" in German, unless their rows also share a spelling.
- Where one standard is written in two ways that give different keys ("US Navy" and "USA Navy", with "United States" for both words), keys use that of the language's own row, and then the first by code point.
- A language's own row doesn't settle a plain form that a general row also has. With a general "Péché" and a French "Pêche", "Peche" has two standards in French, and doesn't count there.
- A plain word counts inside a listed phrase or a standard. With "Univ." for "Université", a listed "Université de Montréal" covers "Universite de Montréal", and a standard "Universite Laval" gives the key "univ laval", to its variants too.
- Two listed phrases that differ only in a plain form keep their own standards ("Université Laval", "Universite Laval"), and the plain word still counts elsewhere.
- The plain forms of a language's words for "&" don't count if they'd change how listed initials are read so that two spellings clash ("P e G" and "P, e, G", with "é" for "&").
- What's said here of plain forms goes for Turkish capitals too. A capital I in a listed spelling can be an i or an ı, so "Işık" covers "IŞIK" and "Inc." covers "İNC.". All of one spelling's are taken the same way. A plain form has no Turkish capitals of its own ("ANONİM SİRKETİ").
- Filings are ordered by loose key, then strict key, then display form, each by code point. So "10" comes before "2", and no language's own alphabet is used.

### Catalogs
- A digit, for spacing, is a decimal digit of any script. A lower-case letter can be of any script too, but "º" and "ª" aren't ones.
- Display forms are counted by their text, whatever the entries' languages, kinds or keys. For a final name, each reference to it counts once, repeats and references from itself included, and the list doesn't count.
- A see line that would read exactly as its heading does is left out after it's chosen, so no other display form with that loose key takes its place.
- Where filing order can't choose a heading, a see line or a reference, the entry's own text does, and then its language, kind and exemption.
- A reference from a name to itself isn't a circle, and doesn't make the name final if another leads on from it.
- An English reason follows references all the way to the final name. It starts from the member's own name if a reference does, and otherwise from a name that its keys join it to. It takes the fewest references, and then those first in filing order.
- An English reason also gives references for a member that its keys already join to the heading, if they lead from the member's own name. With a reference from "Google Incorporated" to "Google LLC", "Google Inc." is there as loose, and its English reason gives that reference too.
- The decisions at fault in a refusal are every one with a blank entry, or else the references of one circle, or else two chains of references from where they part to two final names. So I may be refused again after mending one fault.
