expect wording(Phrase("1. Don't  well-made, CAFÉ 2 go!")) == ",dont well made,cafe,go"
expect wording(Phrase("Rock 'n’ roll o'er ' me")) == ",rock,n,roll oer,me"

expect wording(Phrase("a leg")) != wording(Phrase(each("a-leg", "a 'leg", "à leg")))
