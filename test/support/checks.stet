// How the scripts in test/ report a rule that was broken.

pub data Broken { rule: Text }

pub fn insist(holds: Bool, rule: Str) {
  if not holds { fail Broken { rule } }
}
