// What's wrong with the input file, and the lookup that refuses a name that isn't listed in it.
import ../catalog { Name }
import ../spelling { name_key, quoted }

pub data Mistake { message: Text }

// Returns the position of exactly this name. If there's none, it fails with `problem`, followed by
// any listed name that passes for this one.
pub fn look_up(name: Str, listed: [Name], problem: fn() -> Text) -> Int {
  listed.find_where(other => other[..] == name)
    else fail Mistake { message: problem() + suggestion(name, listed) }
}

fn suggestion(name: Str, listed: [Name]) -> Text {
  key = name_key(name)
  meant = listed.first_where(other => name_key(other) == key) else return ""
  ". Did you mean {quoted(meant)}?"
}
