// Telling when two calls come from one farm.
import unicode

// Returns one spelling for all the ways that advisers may type a farm's reference. Case and outer
// spaces are ignored, and a Kenyan phone number may be written in its local or international form.
pub fn farm_key(typed: Str) -> Text { phone_number(typed) else unicode.name_key(typed) }

fn phone_number(typed: Str) -> Text? {
  var digits = ""
  for c in typed.chars {
    if c is '0'..='9' {
      digits.push_char(c)
    } else if not c.is_space() and c is not '+' | '-' | '(' | ')' {
      return none
    }
  }

  for prefix in ["0", "254", "2540"] {
    if digits.strip_prefix(prefix) is some(rest) and rest.size == 9 { return "+254{rest}" }
  }

  none
}

test "a phone number is one farm in its local and international forms" {
  typed = each("0712345678", " 0712 345-678", "+254712345678", "254712345678", "+254 (0)712 345678")
  expect farm_key(typed) == "+254712345678"
}

test "a phone number is one farm without its first zero, and with any dash" {
  expect farm_key("112345678") == farm_key("0112345678")
  expect farm_key("0712–345678") == farm_key("0712345678")
}

test "any other reference only loses its case and outer spaces" {
  expect farm_key(" KE-Plot 17 ") == "ke-plot 17"
  expect farm_key("12-3") != farm_key("1-23")
  expect farm_key("12.3") != farm_key("1.23")
  expect farm_key("512345678") != farm_key("0512345678")
  expect farm_key("A712345678") != farm_key("712345678")
  expect farm_key("A0712345678") != farm_key("B0712345678")
}
