// Telling when two calls come from one farm.
import unicode

// Returns one spelling for all the ways that advisers may type a farm's reference. Case and outer
// spaces are ignored, and a Kenyan phone number may be written in its local or international form.
// A key is its own key, so this also brings one that an older release stored up to date.
pub fn farm_key(typed: Str) -> Text { phone_number(typed) else unicode.name_key(typed) }

fn phone_number(typed: Str) -> Text? {
  var digits = ""
  for c in typed.chars {
    if c is '0'..='9' { digits.push_char(c) } else if not is_ignored(c) { return none }
  }

  // A spreadsheet drops a number's first zero.
  if digits.size == 9 and digits[0] is '7' | '1' { return "+254{digits}" }

  for prefix in ["0", "254", "2540", "00254", "002540", "000254", "0002540"] {
    if digits.strip_prefix(prefix) is some(rest) and rest.size == 9 { return "+254{rest}" }
  }

  none
}

// The first and the last code point of each run of dashes.
const dashes: List<Int> = unicode.property_ranges("Dash") else panic("Unicode has that property")

// Whether a character means nothing in a phone number.
fn is_ignored(c: Char) -> Bool {
  c.is_space()
    or c is '+' | '(' | ')' | '.'
    or dashes.chunks(2).any(run => run[0] <= Int(c) <= run[1])
    or unicode.category(c) is :format
    or unicode.is_default_ignorable(c)
}

test "a phone number is one farm in its local and international forms" {
  typed = each("0712345678", " 0712 345-678", "+254712345678", "254712345678", "+254 (0)712 345678")
  expect farm_key(typed) == "+254712345678"
}

test "a phone number is one farm without its first zero, and with any dash" {
  expect farm_key("112345678") == farm_key("0112345678")
  expect farm_key("0712–345678") == farm_key("0712345678")
}

test "any other reference only loses its case and outer spaces" {
  expect farm_key(" KE-Plot 17 ") == "ke-plot 17"
  expect farm_key("12-3") != farm_key("1-23")
  expect farm_key("12.3") != farm_key("1.23")
  expect farm_key("512345678") != farm_key("0512345678")
  expect farm_key("A712345678") != farm_key("712345678")
  expect farm_key("A0712345678") != farm_key("B0712345678")
}

test "a key is its own key" (typed: Text) { expect farm_key(farm_key(typed)) == farm_key(typed) }
