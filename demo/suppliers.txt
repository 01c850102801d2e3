The Smith & Sons Co., Ltd.
Müller Bros. Inc.
Theater Supply LLC
Smith and Sons Company Limited.
A B C Paper
Muller Brothers
