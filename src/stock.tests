import ./input

expect input.words(each(Trade.all).words()).size >= 50
expect input.sayings(sayings()).all(saying => saying.segments.size > 0)
