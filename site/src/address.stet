// A notebook's address, which can be bookmarked or sent to a friend.
import router
import ./setter { Edition, Number, Shift }

pub fn address_of(edition: Edition) -> Href {
  "?shift={edition.shift.name}&notebook={edition.number}"
}

// The notebook that the page's address names, if it names one.
pub fn linked_edition() -> Edition? {
  shift = try Shift.from_name(try router.query("shift"))
  Edition { shift, number: try parse_number(try router.query("notebook")) }
}

// The address has a shift or a number, but they name no notebook.
pub fn is_link_broken() -> Bool {
  is_link = router.query("shift") is not none or router.query("notebook") is not none
  is_link and linked_edition() is none
}

pub fn parse_number(text: Str) -> Number? { Number.of(try text.to_int()) }
