# Reviews

## 2027-01-08, at fe76f55
One bug, in which good tables are refused. I saw no panic, no lost entry and nothing slow. In each row below, the standard comes first.

### Bug: a language's row can't override a general phrase that it spells with an equivalent word
**Input.**

```stet
Rules.new(Tables {
  equivalents: [
    Spellings { standard: "and", variants: ["&"] },
    Spellings { standard: "R&D", variants: ["Research and Development"] },
    Spellings { standard: "FuE", variants: ["Research & Development"], languages: ["de"] },
  ],
})
```

**The right answer.** The tables are accepted, and both spellings have the key "fue" in German and "r and d" in English. README.md says that a row that names a language overrides the general rows there, and NOTES.md says that phrases that differ only in equivalent words count as one spelling. Those are the keys if the German row writes "and" for its "&".

**What it did.** It failed with `the spelling "research and development" has two standards`, so nothing can be filed in any language. Legal endings fail in the same way: Co. / Company and LLC / Limited Liability Company, with a German GmbH / Limited Liability Co.

### For the owner to decide
I saw each of these. They follow from a documented limit, or could fairly be wanted, so I don't count them as bugs. The likeliest to hurt come first.

1. **Turkish capitals can file apart, and not just loosely.** With the ending A.Ş. / Anonim Şirketi, "Koç Anonim Şirketi" and "KOC ANONIM SIRKETI" have the loose key "koc", but "KOÇ ANONİM ŞİRKETİ" has "koc anonim sirketi". With no endings listed, the first and last match loosely, which is what README.md's "KIRMIZI" limit leads one to expect. Listing the capitals too gets round it.
2. **A given name is dropped as an article, as an initial is.** In English, "Nguyen, An", "Nguyen, A" and "Nguyen" match strictly and share a heading. They're one name, so standing alone can't part them. Only exempting them can. README.md warns just of the initial.
3. **A final period or quotation marks hide an article.** Old catalogs end titles with a period, and exported lists quote names. "Hobbit, The." and "The Hobbit" get two headings, and so does The Boeing Company with and without quotation marks.
4. **A language's row takes a general standard's variants with it.** With St / Street, and a French Saint / St, the French "Wall Street" has the key "wall saint". A test shows that this is meant, but neither README.md nor NOTES.md says so.
5. **A one-letter word for "&" catches ordinary names.** With e / &:
   - The Italian "L'e-commerce" keeps its article and is "l e commerce", apart from "E-commerce, L'". "Gli e-book" and the Portuguese "O e-commerce no Brasil" keep theirs too.
   - "Vitamina E S.p.A." has the loose key "vitamina".
   - A listed "Pão é a Vida" no longer covers "PAO E A VIDA", though it covers "PAO EA VIDA". The limits under "Names typed without accents" don't give this exception to rule 8.
6. **An article that stays first is still dropped from the end.** So "A C Primer" ("ac primer") files apart from "C Primer, A" ("c primer"), as "The And Sign" does from "And Sign, The".
7. **Endings depend on how their initials are grouped.** A listed "S.à r.l." covers neither "S.à.r.l." nor "Sàrl", and "Plan B L. L. C." is "plan bllc".
8. **Libraries' romanization marks stay in the loose key.** "I︠A︡roslavl", with U+FE20 and U+FE21, files apart from "Iaroslavl", though the same tie written as U+0361 is dropped. "Qurʾan", with U+02BE, files apart from "Qur'an" and "Quran".

### What I tried
All of it went through the demo, or a caller that isn't committed.

- About 250 names by hand, in a dozen languages, at the edges of the rules and of README.md's limits.
- 300,000 generated awkward names. Each kept its keys when its display form was filed again, and when I changed its case, width, apostrophes or accents' encoding, added invisible characters, or wrote "&" as a word.
- 40,000 drawn tables with single letters and accents, since the project's drawn tables have no single letters. The order of the rows changed nothing, and each row's spellings shared a key where no row could override them.
- 15,000 drawn catalogs with inverted entries and decisions, against a model of my own written from the catalog's rules. Groups, headings, reasons, see lines and kinds of refusal agreed. Reversing an accepted list and its decisions changed only positions, and no English reason.
- Catalogs of 300,000 entries and 10,000 decisions, as one chain, all ties and all different: under 3 s each. Names of up to 160,000 repeats of 17 awkward pieces: time grew in line with size.
- The demo with no input, bad UTF-8, a byte order mark, CRLF, and its own output.
