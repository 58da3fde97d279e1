import ./helpers { journeys }

test "a subheading with dots or a rule after it doesn't join two tables" {
  (name, leader) = each(("Paluu", "......"), ("Koulupäivinä", "------"))
  expect journeys("""
    Linja 12  M-P
    Turku           6.00
    Aura            6.30
    {name} {leader}
    Aura            7.00
    Turku           7.30
    """)
    == [
      "4:1 '{name}' has no time or bar anywhere. If it's a stop, put a single dash under a column. "
        + "If it begins a table, put a heading such as 'Linja 12' in its place",
    ]
}
