import test_tabs { css, open_tab, role }

with test_tabs

const addresses: List<Text> = [
  "/", "/diary", "/customers", "/customers/200", "/trucks", "/backup", "/help",
]

test "every screen fits a small phone" {
  tab = open_tab("/")
  tab.resize(340, 700)
  for address in addresses {
    tab.visit(address)
    expect not tab.overflows_horizontally(css("html"))
  }
}

test "a mistake's message stays under its own field" {
  tab = open_tab("/customers")
  tab.click("Add customer")
  tab.click("Save")
  field = tab.bounding_box(css("[name=neighborhood]"))
  message = tab.bounding_box(css(".field-error", text: "Enter a neighborhood."))
  expect message.x == field.x and message.y > field.y
}

test "the help explains each of the labels that an estimate can have" {
  tab = open_tab("/")
  tab.click("Help")
  expect tab.texts(css("nav [aria-current]")) == ["Help"]
  expect tab.texts(css("dt"))
    == ["Own history", "Partly own history", "Similar households", "Rule of thumb"]
}

test "on every screen, each tank's level has a label beside it that says what it rests on" {
  // One household is set aside, so that those rows are looked at too.
  tab = open_tab("/")
  tab.click(css(".next button", text: "Not yet"))
  expect tab.count(css(".aside")) == 2
  for address in ["/", "/customers", "/customers/200"] {
    tab.visit(address)
    expect tab.count(css(".gauge")) > 0
    expect tab.count(css(".when-full .basis")) == tab.count(css(".gauge"))
  }
}

test "README.md's example leads from an empty book to a call and its load" {
  set_time_limit(120s)
  tab = open_tab("/")
  for button in ["Start my own book", "Erase and start", "Trucks", "Add truck"] {
    tab.click(button)
  }

  tab.type("Name", "Big")
  tab.type("Capacity in liters", "8000")
  tab.type("Hose in meters", "20")
  for button in ["Save", "Customers", "Add customer"] { tab.click(button) }
  tab.type("Name", "Awa")
  tab.type("Phone", "74 555 01 01")
  tab.type("Neighborhood", "Yoff")
  tab.type("Size in liters", "3000")
  tab.type("People using it", "10")
  tab.type("Meters of hose", "10")
  tab.type(css("[name=day]"), "2026-01-01")
  for button in ["Save", "Calls"] { tab.click(button) }
  expect tab.texts(css(".next .who, .load")) == [
    "Call next · Yoff Awa Likely full since Apr 11, 2026 Rule of thumb",
    "Load 1 Big Awa 3,000 L 3,000 of 8,000 L · 10 of 20 m of hose",
  ]
}

test "an unknown address leads back to the call list" {
  tab = open_tab("/nowhere")
  tab.click("Go to the call list")
  expect tab.is_visible(role(:heading, "Whom to call"))
}

test "pressing and typing at random breaks nothing" {
  set_time_limit(180s)
  for address in addresses { open_tab(address).run_random_steps(60) }
}
