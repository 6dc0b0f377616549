import ../rules/props { Prop }

pub fn list_props(group: [Prop]) -> Text {
  var names = group.map(prop => "the {prop.name}")
  last = names.pop() else return "nothing"
  if names.is_empty() { last } else { "{names.join(", ")} and {last}" }
}

expect list_props([:moon]) == "the moon"
expect list_props([:moon, :drum, :radio]) == "the moon, the drum and the radio"
