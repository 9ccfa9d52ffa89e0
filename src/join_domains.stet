// Says who may create their own account, by the setting JOIN_DOMAINS. That lists email domains,
// separated by commas. If it's unset or blank, anyone may.
import smtp
import unicode

pub fn admits(email: Str) -> Bool { is_admitted(Env.get("JOIN_DOMAINS") else "", email) }

fn is_admitted(setting: Str, email: Str) -> Bool {
  if unicode.trim(setting).is_empty() { return true }

  // This rules out forms such as a%evil.test@example.com, which a relay may pass on elsewhere.
  if smtp.Address.parse_international(email) is none { return false }
  domain = email.cut_last('@').1 else return false
  setting.split(',').list().any(listed => is_same_domain(unicode.trim(listed), domain))
}

// The sizes keep out a look-alike, such as the Kelvin sign, whose lower case is a plain k.
fn is_same_domain(one: Str, other: Str) -> Bool {
  one.size == other.size and unicode.lower(one) == unicode.lower(other)
}

expect is_admitted("BÜCHER.example", "zoë@bücher.example")
expect not is_admitted("bucher.example", "zoë@bücher.example")
