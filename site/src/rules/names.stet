// What a friend may be called. A name that breaks these rules is refused if it was typed, and is
// mended if it was saved.
part of trip

pub table NameProblem | message: Str {
  blank               | "Type a name first."
  taken               | "Someone already has that name. Add an initial to tell them apart."
  no_room             | "There's room for 12 friends at most."
}

// A list of payments would be ambiguous if someone had no name, or another's.
spec fn has_clear_names(friends: [Friend]) -> Bool {
  every a in friends {
    appearance(a.name).size > 0
      and every b in friends { a.id == b.id or appearance(a.name) != appearance(b.name) }
  }
}

// What a reader can tell a name by. A page shows any run of spaces as one gap, and some characters
// not at all.
fn appearance(name: Str) -> Text {
  var shown = ""
  for char in name.chars {
    is_unseen = unicode.is_default_ignorable(char) or unicode.category(char) == :control
    if char.is_space() or not is_unseen { shown.push_char(char) }
  }

  unicode.name_key(unicode.words(shown).join(" "))
}

fn is_blank(name: Str) -> Bool { appearance(name).is_empty() }

fn Trip.accept_name(self, person: Person, typed: Str) -> Text {
  name = unicode.trim(typed)
  if is_blank(name) { fail NameProblem.blank }
  if @is_taken(name, person) { fail NameProblem.taken }
  name
}

fn Trip.is_taken(self, name: Str, asker: Person) -> Bool {
  wanted = appearance(name)
  @friends.any(other => other.id != asker and appearance(other.name) == wanted)
}

// A second Ana becomes "Ana 2".
fn Trip.unused_name(self, friend: Friend) -> Text {
  var name = copy friend.name, number = 1
  while is_blank(name) or @is_taken(name, friend.id) {
    name = if is_blank(friend.name) { "Friend {number}" } else { "{friend.name} {number + 1}" }
    number += 1
  }

  name
}
