fn read(text: Str) -> Minutes? { parse(text.words().map(word => "{word}")) }

test "an interval is read in Finnish or English" {
  expect read(each("ja sitten joka 20. minuutti", "20 min. välein", "Then every 20 minutes until"))
    == 20
  expect read(each("puolen tunnin välein", "half-hourly", "every half an hour")) == 30
  expect read(each("tunnin välein", "joka tunti", "hourly", "at 60-minute intervals")) == 60
  expect read(each("joka toinen tunti", "kahden tunnin välein", "every 2 h")) == 120
}

test "words may be hyphenated or spelled downward" {
  expect read(each("15 mi- nuu- tin vä- lein", "J O K A 1 5 M I N")) == 15
}

test "anything vague or unknown is refused" {
  text = each(
    "joka 0 min",
    "10-15 min välein",
    "10- 15 min välein",
    "1,5 tunnin välein",
    "noin 20 min välein",
    "joka 20 min paitsi L",
    "20 min",
    "joka 20",
    "joka 99999999999999999999 min",
    "joka 999999999999999999 h",
  )

  expect read(text) is none
}

test "a count of buses or a time of day isn't taken for the interval" {
  text = each(
    "then 4 buses every hour",
    "klo 18 asti tunnin välein",
    "klo 9 tunnin välein",
    "15 joka tunti",
    "puoli joka tunti",
    "until 9 hourly",
    "then at 15 hourly",
  )

  expect read(text) is none
}
