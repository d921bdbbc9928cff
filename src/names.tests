test "a name is split into its keywords" {
  axis = Keyword { spelling: "AXIS", is_numbered: true }
  position = Keyword { spelling: "POSition", is_numbered: false }
  expect Name.read("AXIS#:POSition") == Name { keywords: [axis, position], is_query: false }
  expect Name.read("AXIS#?") == Name { keywords: [axis], is_query: true }

  identify = Keyword { spelling: "*IDN", is_numbered: false }
  expect Name.read("*IDN?") == Name { keywords: [identify], is_query: true }
}

test "a malformed name is refused" {
  name = each(
    "",
    "?",
    "A:",
    ":A",
    "A::B",
    "A??",
    "A?:B",
    "A##",
    "#",
    "A2",
    "A2b",
    "a",
    "A B",
    "*",
    "*A#",
    "*A:B",
    "A:*B",
  )
  expect Name.read(name) is none
}
