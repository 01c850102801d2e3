# Notes

## Rules that must always hold
1. An article is moved only if it's a whole leading word in my entry's own language, and I haven't marked the entry exempt.
2. No key is stripped down to nothing.
3. Entries with equal strict keys always have equal loose keys.
4. A name gets the same strict key whichever of my tables' spellings it uses, so "The Smith & Sons Co., Ltd." sits beside "Smith and Sons Company Limited".
5. The display form loses nothing that I wrote, apart from extra spaces.
6. The steps that I'm shown lead to the form that I'm given.
