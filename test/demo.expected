A B C Paper
Muller Brothers
Müller Bros. Inc.
Smith & Sons Co., Ltd., The
Smith and Sons Company Limited.
Theater Supply LLC

They file together loosely: both have the loose key "muller brothers".
Muller Brothers
  ignored case and punctuation: muller brothers
Müller Bros. Inc.
  ignored case and punctuation: müller bros inc
  set the legal ending apart: müller bros, inc
  wrote "bros" as "brothers": müller brothers, inc
  dropped the legal ending "inc": müller brothers
  dropped the accents: muller brothers

They file together: both have the strict key "smith and sons, co ltd".
The Smith & Sons Co., Ltd.
  dropped the article "The": Smith & Sons Co., Ltd.
  ignored case and punctuation: smith & sons co ltd
  set the legal ending apart: smith & sons, co ltd
  wrote "&" as "and": smith and sons, co ltd
Smith and Sons Company Limited.
  ignored case and punctuation: smith and sons company limited
  set the legal ending apart, with "company" as "co", "limited" as "ltd": smith and sons, co ltd
