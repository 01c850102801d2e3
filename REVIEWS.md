# Reviews

## 2027-01-08, at fe76f55
One bug, in which good tables are refused. I saw no panic, no lost entry and nothing slow. In each row below, the standard comes first.

### Bug: a language's row can't override a general phrase that it spells with an equivalent word
**Input.**

```stet
Rules.new(Tables {
  equivalents: [
    Spellings { standard: "and", variants: ["&"] },
    Spellings { standard: "R&D", variants: ["Research and Development"] },
    Spellings { standard: "FuE", variants: ["Research & Development"], languages: ["de"] },
  ],
})
```

**The right answer.** The tables are accepted, and both spellings have the key "fue" in German and "r and d" in English. README.md says that a row that names a language overrides the general rows there, and NOTES.md says that phrases that differ only in equivalent words count as one spelling. Those are the keys if the German row writes "and" for its "&".

**What it did.** It failed with `the spelling "research and development" has two standards`, so nothing can be filed in any language. Legal endings fail in the same way: Co. / Company and LLC / Limited Liability Company, with a German GmbH / Limited Liability Co.

### For the owner to decide
I saw each of these. They follow from a documented limit, or could fairly be wanted, so I don't count them as bugs. The likeliest to hurt come first.

1. **Turkish capitals can file apart, and not just loosely.** With the ending A.Ş. / Anonim Şirketi, "Koç Anonim Şirketi" and "KOC ANONIM SIRKETI" have the loose key "koc", but "KOÇ ANONİM ŞİRKETİ" has "koc anonim sirketi". With no endings listed, the first and last match loosely, which is what README.md's "KIRMIZI" limit leads one to expect. Listing the capitals too gets round it.
2. **A given name is dropped as an article, as an initial is.** In English, "Nguyen, An", "Nguyen, A" and "Nguyen" match strictly and share a heading. They're one name, so standing alone can't part them. Only exempting them can. README.md warns just of the initial.
3. **A final period or quotation marks hide an article.** Old catalogs end titles with a period, and exported lists quote names. "Hobbit, The." and "The Hobbit" get two headings, and so does The Boeing Company with and without quotation marks.
4. **A language's row takes a general standard's variants with it.** With St / Street, and a French Saint / St, the French "Wall Street" has the key "wall saint". A test shows that this is meant, but neither README.md nor NOTES.md says so.
5. **A one-letter word for "&" catches ordinary names.** With e / &:
   - The Italian "L'e-commerce" keeps its article and is "l e commerce", apart from "E-commerce, L'". "Gli e-book" and the Portuguese "O e-commerce no Brasil" keep theirs too.
   - "Vitamina E S.p.A." has the loose key "vitamina".
   - A listed "Pão é a Vida" no longer covers "PAO E A VIDA", though it covers "PAO EA VIDA". The limits under "Names typed without accents" don't give this exception to rule 8.
6. **An article that stays first is still dropped from the end.** So "A C Primer" ("ac primer") files apart from "C Primer, A" ("c primer"), as "The And Sign" does from "And Sign, The".
7. **Endings depend on how their initials are grouped.** A listed "S.à r.l." covers neither "S.à.r.l." nor "Sàrl", and "Plan B L. L. C." is "plan bllc".
8. **Libraries' romanization marks stay in the loose key.** "I︠A︡roslavl", with U+FE20 and U+FE21, files apart from "Iaroslavl", though the same tie written as U+0361 is dropped. "Qurʾan", with U+02BE, files apart from "Qur'an" and "Quran".

### What I tried
All of it went through the demo, or a caller that isn't committed.

- About 250 names by hand, in a dozen languages, at the edges of the rules and of README.md's limits.
- 300,000 generated awkward names. Each kept its keys when its display form was filed again, and when I changed its case, width, apostrophes or accents' encoding, added invisible characters, or wrote "&" as a word.
- 40,000 drawn tables with single letters and accents, since the project's drawn tables have no single letters. The order of the rows changed nothing, and each row's spellings shared a key where no row could override them.
- 15,000 drawn catalogs with inverted entries and decisions, against a model of my own written from the catalog's rules. Groups, headings, reasons, see lines and kinds of refusal agreed. Reversing an accepted list and its decisions changed only positions, and no English reason.
- Catalogs of 300,000 entries and 10,000 decisions, as one chain, all ties and all different: under 3 s each. Names of up to 160,000 repeats of 17 awkward pieces: time grew in line with size.
- The demo with no input, bad UTF-8, a byte order mark, CRLF, and its own output.

## 2027-01-08, a second review, at c9f5441
Two more bugs: one puts different firms under one heading, and one refuses good tables. I saw no panic and nothing that took minutes. The code hasn't changed since the review above, so its bug is still open too.

### Bug 1: a lone dotted initial is taken for "&"
**Input.** Spanish organizations, with the legal ending S.A. and the equivalents y / & / e.

| Entry | Strict key | Loose key |
|-|-|-|
| E. García S.A. | y garcía, sa | y garcia |
| Y. García S.A. | y garcía, sa | y garcia |
| Carlos Gómez E. S.A. | carlos gómez, & sa | carlos gomez |
| Carlos Gómez F. S.A. | carlos gómez f, sa | carlos gomez f |

**The right answer.** "E." stays in the name as "F." does, so the first and third have the strict keys "e garcía, sa" and "carlos gómez e, sa". README.md says that a dotted letter is an initial, as an exception to its meaning "&". NOTES.md says that it means "&" anywhere else. The limit for "Generación Y S.A." shows only an undotted letter.

**What it did.** It gave the keys in the table, with steps such as `set the legal ending apart, with "e" as "&"`.
- E. García and Y. García match strictly and share a heading. Neither exempting them nor standing alone parts them.
- With just y / &, "Carlos Gómez Y., S.A." shares a heading with "Carlos Gómez S.A.", and files apart from "Carlos Gómez Y.".
- With a general row and / & / e / y, the English "Chuck E. Cheese" is "chuck and cheese".

tests/limits.tests expects "u." to become "und", but that table lists "u." with its period. These tables list no dotted letter for "&".

### Bug 2: one standard, written with equivalent words, counts as two
**Input.** Two rows for one firm, as merging two lists could give.

```stet
Rules.new(Tables {
  equivalents: [
    Spellings { standard: "and", variants: ["&"] },
    Spellings { standard: "Johnson & Johnson", variants: ["J&J"] },
    Spellings { standard: "Johnson and Johnson", variants: ["J&J", "JNJ"] },
  ],
})
```

**The right answer.** The tables are accepted, and "J&J" and "JNJ" have the key "johnson and johnson". NOTES.md says that phrases that differ only in equivalent words count as one spelling, so there's only one standard. That's what happens if the last row writes "J and J" for its "J&J".

**What it did.** It failed with `the spelling "j & j" has two standards`. Unlike the first review's bug, this needs no language and no override.
- Legal endings fail in the same way: Ltd / Limited, Pty Ltd / P/L and Pty Limited / P/L.
- It can also part two names without warning. Take and / &, Johnson & Johnson / JJ, Johnson and Johnson / JNJ, and JJM / JNJ Medical. "JNJ Medical" is "jjm" but "JJ Medical" is "johnson and johnson medical", though NOTES.md says that one-word spellings with the same standard stand for each other inside a listed phrase.

### For the owner to decide
I saw each of these, and don't count them as bugs. The likeliest to hurt come first.

1. **An ending needs a space or punctuation before it,** which Chinese and Japanese names seldom have. With 株式会社 / (株), "ソニー株式会社" and "ソニー(株)" get two headings. So do "PepsiCo" and "Pepsi Co". README.md doesn't give this among the exceptions to rule 4.
2. **Two regions can't have different standards.** Ltda. / Limitada for "pt-BR" with Lda. / Limitada for "pt-PT" gets all the tables refused, and the message names no language.
3. **Punctuation in numbers parts some titles and joins others.** "20,000 Leagues" and "20000 Leagues" get two headings. "Aeneid I–V" matches "Aeneid IV" strictly.
4. **One text can get several headings that read alike.** With and / & for English and und / & for German, "Smith & Sons" in English, in German and with no language gets three. Nor is the libraries' code "eng" taken for "en", so "The Hobbit" keeps its article there.
5. **Listing a plain form in one table turns it off in the other,** even with the same standard. With the ending Ltée / Limitée and the equivalents Ltée / Ltee, "BOMBARDIER LTEE" files apart from "Bombardier Ltée".
6. **Of two endings that overlap, the last wins,** though README.md says of phrases that the first does. With Co / Company and Pvt Ltd / Private Limited, "Acme Private Limited Company" has the loose key "acme". Adding LC / Limited Company makes it "acme private".
7. **A chain of references can't cross a loose join.** References from "BackRub" to "Google Inc." and from "Google" to "Alphabet" get the whole catalog refused, for two final names.
8. **A reference from a name to itself can be outvoted.** With one from "Walmart" to itself and two from other names to "WALMART", the heading is "WALMART".
9. **A reference gives no see line unless a member files there.** With one from "IBM" to "International Business Machines", and only the long name in the list, a reader finds nothing under "IBM".

### What I tried
All of it went through a separate project that added the package by `stet add`, and isn't committed.

- README.md's two examples, which print what it says.
- A table of 134 real rows in 15 languages, with the English rows as English and then as general. I filed 8,569 names with each: every spelling, in capitals, without accents, with "&" for its word, and before each of its language's endings. Only Turkish capitals parted, as the review above found.
- About 170 names and small tables by hand, with Indic, Thai, Hebrew, Arabic, Greek and East Asian scripts, initials that are also words for "&", and rows that repeat or overlap. I also looked for characters up to U+1FAFF that a loose key turns into a break between words, and found none.
- The English reasons and the decisions at fault, in 40,000 drawn catalogs. In 117,936 reasons, each reference was a given one, each join between references was true, and the way reached the heading by the fewest references that NOTES.md allows. Each of 20,344 refusals named a real circle, or two real chains.
- Up to 300,000 decisions, as a star, pairs, a diamond, a chain, circles, repeats, references to themselves, names that stand alone and a dense graph: 6 s at most. Explaining all of 300,000 members took under 1 s.
- Tables of 200,000 rows, 200,000 variants, 2,000 languages and a phrase of 100 words: under 2 s to index. The slowest catalog took 15 s, for 300,000 names with 1,000 words for "&".
