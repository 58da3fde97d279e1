fn read(text: Str) -> Minutes? { parse(text.words().map(word => "{word}")) }

test "an interval is read in Finnish or English" {
  expect read(each("ja sitten joka 20. minuutti", "20 min. välein", "Then every 20 minutes until"))
    == 20
  expect read(each("puolen tunnin välein", "half-hourly", "every half an hour")) == 30
  expect read(each("tunnin välein", "joka tunti", "hourly", "at 60-minute intervals")) == 60
  expect read(each("joka toinen tunti", "kahden tunnin välein", "every 2 h")) == 120
}

test "words may be hyphenated or spelled downward" {
  expect read(each("15 mi- nuu- tin vä- lein", "J O K A 1 5 M I N")) == 15
}

test "anything vague or unknown is refused" {
  text = each(
    "joka 0 min",
    "10-15 min välein",
    "10- 15 min välein",
    "1,5 tunnin välein",
    "noin 20 min välein",
    "joka 20 min paitsi L",
    "20 min",
    "joka 20",
    "joka 99999999999999999999 min",
    "joka 999999999999999999 h",
  )

  expect read(text) is none
}

test "a count of buses or a time of day isn't taken for the interval" {
  text = each(
    "then 4 buses every hour",
    "klo 18 asti tunnin välein",
    "klo 9 tunnin välein",
    "15 joka tunti",
    "puoli joka tunti",
    "until 9 hourly",
    "then at 15 hourly",
  )

  expect read(text) is none
}

// `#` stands for the drawn number, and `unit` is the minutes that one of those is.
table Wording      | text: Str               | unit: Int {
  joka_minuutti    | "joka #. minuutti"      | 1
  minuutin_valein  | "# minuutin välein"     | 1
  every_minutes    | "every # mins"          | 1
  minute_intervals | "at #-minute intervals" | 1
  tunnin_valein    | "# tunnin välein"       | 60
  every_hours      | "every # hours"         | 60
  hourly           | "#-hourly"              | 60
  hourly_intervals | "at # hourly intervals" | 60
  each_hour        | "joka tunti"            | 60
  every_hour       | "every hour"            | 60
  one_hour         | "tunnin välein"         | 60
  tunneittain      | "tunneittain"           | 60
  plain_hourly     | "hourly"                | 60
  every_minute     | "every minute"          | 1
  half_hour        | "puolen tunnin välein"  | 30
  half_an_hour     | "every half an hour"    | 30
}

// What else a panel might say. In none of these is the number a length of time.
table Aside | text: Str {
  nothing   | ""
  then      | "and then"
  sitten    | "ja sen jälkeen"
  buses     | "# buses"
  vuorot    | "# vuorot"
  klo       | "klo #"
  kello     | "kello #"
  asti      | "# asti"
  jalkeen   | "klo # jälkeen"
  until     | "until #"
  till      | "till #"
  at        | "at #"
}

type Number = Int where 1 <= it <= 59

test "a panel has the interval that it says, and is refused if it has any other number" (
  number: Number,
  other: Number,
  is_aside_first: Bool,
) {
  (wording, aside) = (each(Wording.all), each(Aside.all))
  interval = wording.text.replace("#", "{number}")
  rest = aside.text.replace("#", "{other}")
  found = read(if is_aside_first { "{rest} {interval}" } else { "{interval} {rest}" })
  if aside.text.has('#') {
    expect found is none
  } else {
    expect found == wording.unit * if wording.text.has('#') { Int(number) } else { 1 }
  }
}
