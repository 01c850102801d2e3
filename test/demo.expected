A B C Paper
  line 5, strict: A B C Paper
Muller Brothers
  line 6, strict: Muller Brothers
  line 2, loose: Müller Bros. Inc.
Smith & Sons Co., Ltd., The
  line 1, strict: Smith & Sons Co., Ltd., The
  line 4, strict: Smith and Sons Company Limited.
Theater Supply LLC
  line 3, strict: Theater Supply LLC
Wal-Mart, Inc.
  line 8, strict: WAL MART INC
  line 10, strict: Wal-Mart, Inc.
  line 9, spacing: Walmart Inc.
Walker Ltd
  line 11, strict: Walker Ltd
Walmart Inc., see Wal-Mart, Inc.

Blank lines: 7

"Müller Bros. Inc." files under "Muller Brothers": both have the loose key "muller brothers".
Müller Bros. Inc.
  ignored case and punctuation: müller bros inc
  set the legal ending apart: müller bros, inc
  wrote "bros" as "brothers": müller brothers, inc
  dropped the legal ending "inc": müller brothers
  dropped the accents: muller brothers
Muller Brothers
  ignored case and punctuation: muller brothers

"Smith and Sons Company Limited." files under "Smith & Sons Co., Ltd., The": both have the strict key "smith and sons, co ltd".
Smith and Sons Company Limited.
  ignored case and punctuation: smith and sons company limited
  set the legal ending apart, with "company" as "co", "limited" as "ltd": smith and sons, co ltd
The Smith & Sons Co., Ltd.
  dropped the article "The": Smith & Sons Co., Ltd.
  ignored case and punctuation: smith & sons co ltd
  set the legal ending apart: smith & sons, co ltd
  wrote "&" as "and": smith and sons, co ltd

"WAL MART INC" files under "Wal-Mart, Inc.": both have the strict key "wal mart, inc".
WAL MART INC
  ignored case and punctuation: wal mart inc
  set the legal ending apart: wal mart, inc
Wal-Mart, Inc.
  ignored case and punctuation: wal mart inc
  set the legal ending apart: wal mart, inc

"Walmart Inc." files under "Wal-Mart, Inc.": the loose keys "walmart" and "wal mart" differ only in spacing.
Walmart Inc.
  ignored case and punctuation: walmart inc
  set the legal ending apart: walmart, inc
  dropped the legal ending "inc": walmart
Wal-Mart, Inc.
  ignored case and punctuation: wal mart inc
  set the legal ending apart: wal mart, inc
  dropped the legal ending "inc": wal mart
