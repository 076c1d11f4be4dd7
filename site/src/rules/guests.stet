// The people whom an organizer has marked as guests, such as the judges. The rest are the team.
import json { Json }
import unicode { name_key }
import ./call { Call }

// A name stays here while it's missing from the log, so its mark is back when it is.
pub type Guests { names: List<Text> = [] }
pub Guests is Json

pub fn Guests.new() -> Guests { Guests {} }

// A mark goes by the name, whatever its capitals.
pub fn Guests.has(self, person: Str) -> Bool {
  claim result == any name in @names { name_key(name) == name_key(person) }

  @names.any(name => name_key(name) == name_key(person))
}

pub fn Guests.set(edit self, person: Str, is_guest: Bool) {
  claim every other: Text {
    @has(other)
      == if name_key(other) == name_key(person) { is_guest } else { (old self).has(other) }
  }

  @names.retain(name => name_key(name) != name_key(person))
  if is_guest { @names.push(person) }
}

// The call, with those of its people who are marked as its guests.
pub fn Guests.mark(self, take call: Call) -> Call {
  claim every person: Text {
    result.is_guest(person) == (call.people.has(person) and @has(person))
  }

  claim result == Call { ..call, guests: result.guests }

  Call { ..call, guests: call.people.filter(person => @has(person)) }
}
