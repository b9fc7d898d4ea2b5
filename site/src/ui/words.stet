// How the page words things.
import ../rules/visit { Rule }

pub fn rule_in_brief(rule: Rule) -> Text {
  match rule {
    :until_empty => "until empty"
    :those_present => "those present"
    :fixed(quota) => "{quota} at a time"
  }
}
