import test_tabs { css, open_tab, role }

with test_tabs

const addresses: List<Text> = [
  "/", "/diary", "/customers", "/customers/200", "/trucks", "/backup", "/help",
]

test "every screen fits a small phone" {
  tab = open_tab("/")
  tab.resize(340, 700)
  for address in addresses {
    tab.visit(address)
    expect not tab.overflows_horizontally(css("html"))
  }
}

test "a mistake's message stays under its own field" {
  tab = open_tab("/customers")
  tab.click("Add customer")
  tab.click("Save")
  field = tab.bounding_box(css("[name=neighborhood]"))
  message = tab.bounding_box(css(".field-error", text: "Enter a neighborhood."))
  expect message.x == field.x and message.y > field.y
}

test "the help explains each of the labels that an estimate can have" {
  tab = open_tab("/")
  tab.click("Help")
  expect tab.texts(css("nav [aria-current]")) == ["Help"]
  expect tab.texts(css("dt"))
    == ["Own history", "Partly own history", "Similar households", "Rule of thumb"]
}

test "on every screen, each tank's level has a label beside it that says what it rests on" {
  // One household is set aside, so that those rows are looked at too.
  tab = open_tab("/")
  tab.click(css(".next button", text: "Not yet"))
  expect tab.count(css(".aside")) == 2
  for address in ["/", "/customers", "/customers/200"] {
    tab.visit(address)
    expect tab.count(css(".gauge")) > 0
    expect tab.count(css(".when-full .basis")) == tab.count(css(".gauge"))
  }
}

test "an unknown address leads back to the call list" {
  tab = open_tab("/nowhere")
  tab.click("Go to the call list")
  expect tab.is_visible(role(:heading, "Whom to call"))
}

test "pressing and typing at random breaks nothing" {
  set_time_limit(180s)
  for address in addresses { open_tab(address).run_random_steps(60) }
}
