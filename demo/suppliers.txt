The Smith & Sons Co., Ltd.
Müller Bros. Inc.
Theater Supply LLC
Smith and Sons Company Limited.
A B C Paper
Muller Brothers

WAL MART INC
Walmart Inc.
Wal-Mart, Inc.
Walker Ltd
