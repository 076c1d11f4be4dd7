// Divides a call into scenes, each of which is worth a layout. Since the whole log is known, a
// quick exchange can be one scene from its first word, which no live mixer could do. A scene may
// still be under the minimum time, if a share or the demo's end cuts it off, or if it's a part that
// scene_parts.stet has divided from a longer one. The director then looks ahead to the next.
import ./call { Call, Source, screen }
import ./pace { Pace }
import ./scene_parts
import ./span { Span, Time, second }
import ./turns { Turn }

// A silence that's shorter than this belongs to whoever spoke last.
pub const pause = 8 * second

// Someone who speaks alone for this long gets the whole frame.
pub const monologue_length = 20 * second

// For this long after their last word, someone may still have the floor: through a pause, or until
// their layout has had the minimum time.
pub fn grace_period(pace: Pace) -> Int { max(pause, pace.minimum) }

// scene_parts.stet fills in the last three fields. `latecomers` and `guests` are those of the whole
// scene that this is a part of, and each is among the `speakers` only of the parts they speak in.
pub data Scene {
  span: Span,
  screen: Source?,
  speakers: List<Text>,
  latecomers: List<Text> = [],
  guests: List<Text> = [],
  is_long: Bool = false,
}

pub fn Scene.is_divided_around(self, person: Str) -> Bool {
  @latecomers.has(person) or @guests.has(person)
}

// The scenes follow one another from the start of the call until the demo is over.
pub fn of(call: Call, pace: Pace) -> List<Scene> {
  claim every person: Text {
    not has_speaker(result, person) or turns.ever_has_floor(person, call, pace)
  }

  of_turns(call.without_speech(), turns.that_count(call, pace), pace)
}

pub spec fn has_speaker(scenes: [Scene], person: Text) -> Bool {
  any scene in scenes { scene.speakers.has(person) }
}

// The scenes that a layout would have to last through if it began at this time.
pub fn ahead(scenes: [Scene], at: Time, pace: Pace) -> List<Scene> {
  scenes.filter(scene => at < scene.span.to and scene.span.from < at + pace.minimum)
}

fn of_turns(call: Call, spoken: [Turn], pace: Pace) -> List<Scene> {
  claim every person: Text {
    not has_speaker(result, person) or any turn in spoken { turn.person == person }
  }

  whole = Span.between(0, end_of_demo(call, spoken, pace)) else return []
  moments = call.comings_and_goings() + spoken.flat_map(turn => [turn.span.from, turn.span.to])
  beats = whole.cut_at(moments).map(span => {
    Scene {
      span,
      screen: screen_at(call, span.from),
      speakers: speakers_at(spoken, span.from, pace),
    }
  })

  runs = merge(beats, (last, next) => last.speakers == next.speakers)
  spells = merge(runs, (last, next) => {
    last.speakers == next.speakers or (next.speakers.is_empty() and next.span.length() < pause)
  })

  // A scene that's still short was cut off by a share or by the end, so it joins the one before.
  joined = merge(lengthen(spells, pace), (_, next) => next.span.length() < pace.minimum)
  divide_all(joined, spells, whole, call, pace)
}

fn divide_all(scenes: [Scene], spells: [Scene], demo: Span, call: Call, pace: Pace) -> List<Scene> {
  claim every person: Text {
    not has_speaker(result, person) or has_speaker(scenes, person)
  }

  scenes.flat_map(scene => scene_parts.of(scene, spells, demo, call, pace))
}

// A demo is over when the team has left, however long a guest stays on, unless that guest is
// sharing or may still have the floor. With no team, it lasts as long as the call.
fn end_of_demo(call: Call, spoken: [Turn], pace: Pace) -> Time {
  team_leaves = call.team().length()
  if team_leaves == 0 { return call.length() }
  last_words = spoken.filter(turn => turn.span.to + grace_period(pace) > team_leaves)
  busy = call.feeds.filter(feed => {
    feed.source.kind is :screen or last_words.any(turn => turn.person == feed.source.person)
  })

  max(team_leaves, busy.map(feed => feed.span.to).max() else 0)
}

// If several screens are being shared, the newest is the one that people are looking at.
pub fn screen_at(call: Call, at: Time) -> Source? {
  claim if result is some(shared) { shared.kind is :screen }

  screen((try call.shares.last_where(share => share.span.has(at))).person)
}

// Someone who's only finishing a sentence as the next person begins has already handed over.
fn speakers_at(spoken: [Turn], at: Time, pace: Pace) -> List<Text> {
  active = spoken.filter(turn => turn.span.has(at))
  newest = active.last() else return []
  active
    .filter(turn => turn == newest or turn.span.to - newest.span.from >= pace.interjection)
    .map(turn => turn.person)
}

// Joins neighbors that belong together, but never across a change of screen.
fn merge(scenes: [Scene], belong_together: fn(Scene, Scene) -> Bool) -> List<Scene> {
  claim every person: Text {
    not has_speaker(result, person) or has_speaker(scenes, person)
  }

  var merged = List<Scene>()
  for next in scenes {
    if edit merged.last() is some(last)
        and last.screen == next.screen
        and belong_together(last, next) {
      last.run_into(next, until: next.span.to)
    } else {
      merged.push(next)
    }
  }

  merged
}

// Gathers short spells into exchanges. One that's still too short takes time from the next spell,
// and shows that spell's speakers too, so that nobody is heard without being seen.
fn lengthen(spells: [Scene], pace: Pace) -> List<Scene> {
  claim every person: Text {
    not has_speaker(result, person) or has_speaker(spells, person)
  }

  var scenes = List<Scene>(), is_in_exchange = false
  for spell in spells {
    var from = spell.span.from
    if is_in_exchange and edit scenes.last() is some(last) and last.screen == spell.screen {
      needed = max(from, last.span.from + pace.minimum)
      from = if spell.span.to - needed < pace.minimum { spell.span.to } else { needed }
      if from > last.span.to { last.run_into(spell, until: from) }
    }

    span = Span.between(from, spell.span.to) else continue
    scenes.push(Scene { ..spell, span })
    is_in_exchange = span.length() < pace.minimum
  }

  scenes
}

fn Scene.run_into(edit self, next: Scene, until: Time) {
  claim every person in @speakers { (old @speakers).has(person) or next.speakers.has(person) }

  @span = Span { from: @span.from, to: until }
  for person in next.speakers {
    if not @speakers.has(person) { @speakers.push(person) }
  }
}
