import ./records { read }

fn bearers_in(text: Str, spellings: [Text]) -> List<Sighting> {
  read(text, ["sons"], spellings).sightings.filter(family => family is not :mentioned(_))
}

fn is_bearer(headings: Str, cells: Str, spellings: [Text]) -> Bool {
  bearers_in("year,sons,{headings}\n1700,1,{cells}\n", spellings).size == 1
}

test "a family cell bears the name if it's a spelling, or ends with a space and one" {
  name =
    each("Ash", " ASHE\u{a0}", "John ash", "John\u{a0}Ash", "Hugh De La Mare", "Jo MU\u{308}LLER")
  expect is_bearer("family", name, ["Ash", "ashe", "de la Mare", "Müller"])
}

test "a family cell that only resembles or contains a spelling doesn't bear the name" {
  name = each("", "John Nash", "Ash Birch", "Ashe", "Smith-Ash", `"Ash, John"`, "la Mare", "Muller")
  expect not is_bearer("family", name, ["Ash", "de la Mare", "Müller"])
}

test "a surname cell decides, unless it's blank" {
  expect is_bearer("family,Surname", `"Ash, John", ASH `, ["Ash"])
  expect not is_bearer("family,Surname", "Ann Ash,Birch", ["Ash"])
  expect not is_bearer("family,Surname", "Ann,van Ash", ["Ash"])
  for blank in ["", ",", ", \u{a0}", ",\u{200b}"] {
    expect is_bearer("family,Surname", "Ann Ash{blank}", ["Ash"])
  }
}

test "in a row with the wrong number of cells, any cell may bear the name" {
  row = each(
    "Will, the younger,Ash,1730,3",
    "Ash, John,Birch,1730,3",
    "Will,Birch,1730,3,son of Jo\u{a0}ASHE ",
    "Will,1730, ash",
  )
  expect bearers_in("family,surname,year,sons\n{row}\n", ["Ash", "Ashe"]) == [:undated(2)]
}

test "a slipped cell only bears the name if it's a spelling, or ends with a space and one" {
  row = each(
    "Ned, son of Jo Nash,Nash,1731,1",
    "Ned,Ash Birch,1731",
    "Ned,Smith-Ash,1731,1,",
    "Ned,",
  )
  expect bearers_in("family,surname,year,sons\n{row}\n", ["Ash"]).is_empty()
}

test "in a row of the right width, only the family and surname cells may bear the name" {
  row = each("Ned,1731,1,Jo Ash", "Ned,1731,?,Ash", "Ned,Ash,1,")
  expect bearers_in("family,year,sons,witness\n{row}\n", ["Ash"]).is_empty()
}

test "a family that's set aside still bears the name, and has a year if that's usable" {
  text = """
    family,year,sons,complete
    Ash,1700,2,yes
    Ash,1701,?,yes
    Ash,1702,1,no
    Elm,?,1,yes
    Ash,c.1703,1,yes
    Ash,?,1,no
    Ash,1704,1
    Ash,1705,1,yes,
    """
  expect bearers_in(text, ["Ash", "ash"]) == [
    :complete(Family { year: 1700, heirs: 2 }),
    :set_aside(1701, 3),
    :set_aside(1702, 4),
    :undated(6),
    :undated(7),
    :undated(8),
    :undated(9),
  ]
}
