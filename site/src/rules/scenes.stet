// Divides a call into scenes, which are long enough to be worth a layout each. Since the whole log
// is known, a quick exchange can be one scene from its first word, which no live mixer could do.
import ./call { Call, Source, face, screen }
import ./pace { Pace }
import ./span { Span, Time, second }
import ./turns { Turn }

// A silence that's shorter than this belongs to whoever spoke last.
pub const pause = 8 * second

// Someone who speaks alone for this long gets the whole frame.
pub const monologue_length = 20 * second

// A scene is divided around its `visitors`, who are speakers only in the parts that they're heard
// in. A part `is_long` if the whole is, unless only latecomers speak in it.
pub data Scene {
  span: Span,
  screen: Source?,
  speakers: List<Text>,
  visitors: List<Text> = [],
  is_long: Bool = false,
}

// The scenes follow one another from the start of the call until the demo is over.
pub fn of(call: Call, pace: Pace) -> List<Scene> {
  claim every person: Text {
    not has_speaker(result, person) or turns.ever_has_floor(person, call, pace)
  }

  of_turns(call.without_speech(), turns.that_count(call, pace), pace)
}

pub spec fn has_speaker(scenes: [Scene], person: Text) -> Bool {
  any scene in scenes { scene.speakers.has(person) }
}

fn of_turns(call: Call, spoken: [Turn], pace: Pace) -> List<Scene> {
  claim every person: Text {
    not has_speaker(result, person) or any turn in spoken { turn.person == person }
  }

  whole = Span.between(0, end_of_demo(call, spoken, pace)) else return []
  moments = call.comings_and_goings() + spoken.flat_map(turn => [turn.span.from, turn.span.to])
  beats = whole.cut_at(moments).map(span => {
    Scene {
      span,
      screen: screen_at(call, span.from),
      speakers: speakers_at(spoken, span.from, pace),
    }
  })

  runs = merge(beats, (last, next) => last.speakers == next.speakers)
  spells = merge(runs, (last, next) => {
    last.speakers == next.speakers or (next.speakers.is_empty() and next.span.length() < pause)
  })

  // A scene that's still short was cut off by a share or by the end, so it joins the one before.
  joined = merge(lengthen(spells, pace), (_, next) => next.span.length() < pace.minimum)
  divide_all(joined, spells, whole, call, pace)
}

fn divide_all(scenes: [Scene], spells: [Scene], demo: Span, call: Call, pace: Pace) -> List<Scene> {
  claim every person: Text {
    not has_speaker(result, person) or has_speaker(scenes, person)
  }

  scenes.flat_map(scene => {
    own_spells = spells.filter(spell => spell.span.overlaps(scene.span))
    divide(scene, own_spells, ending_of(scene, call, demo), call, pace)
  })
}

// After a `cut_short` ending, when its share or the demo is over, a layout can't run on.
type Ending = handover | new_slides | cut_short

fn ending_of(scene: Scene, call: Call, demo: Span) -> Ending {
  at = scene.span.to
  if at == demo.to { return :cut_short }
  if screen_at(call, at) == scene.screen { return :handover }
  is_share_over =
    scene.screen is some(shared) and call.feeds_at(at).all(feed => feed.source != shared)
  if is_share_over { :cut_short } else { :new_slides }
}

// The visitors are the guests, if there's a team to show, and the latecomers, who first speak less
// than the minimum time before a change of screen or the demo's end.
fn divide(scene: Scene, spells: [Scene], ending: Ending, call: Call, pace: Pace) -> List<Scene> {
  claim every part in result {
    every person in part.speakers { scene.speakers.has(person) }
  }

  last_call = scene.span.to - pace.minimum
  latecomers = scene.speakers.filter(person => {
    ending is not :handover
      and scene.span.from <= last_call
      and not is_heard(person, spells, scene.span.from, last_call + 1)
  })

  // If one of them left before the slides, the layout that followed would make the slides wait.
  staying = call.feeds_at(scene.span.to).map(feed => feed.source)
  cast = scene.speakers.filter(person => {
    ending is not :new_slides or not latecomers.has(person) or staying.has(face(person))
  })

  is_team_there =
    call.feeds.any(it => not call.is_guest(it.source.person) and it.span.overlaps(scene.span))
  visitors =
    cast.filter(person => latecomers.has(person) or (is_team_there and call.is_guest(person)))
  scene.span.cut_at(cuts_for(visitors, scene.span, spells, ending, pace)).map(span => {
    speakers = cast.filter(it => not visitors.has(it) or is_heard(it, spells, span.from, span.to))
    are_all_late = not speakers.is_empty() and speakers.all(it => latecomers.has(it))
    is_long = scene.span.length() >= monologue_length and not are_all_late
    Scene { span, screen: scene.screen, speakers, visitors, is_long }
  })
}

// The times at which to bring the visitors on, or take them off. If latecomers leave a part too
// short for a layout of its own, the director looks ahead to the next.
fn cuts_for(
  visitors: [Text],
  scene: Span,
  spells: [Scene],
  ending: Ending,
  pace: Pace,
) -> List<Time> {
  last_call = scene.to - pace.minimum
  var cuts = List<Time>(), from: Int = scene.from
  for spell in spells {
    wanted = min(spell.span.from, last_call)
    unhurried = max(wanted, from + pace.minimum)
    comes_on = visitors.any(it => spell.speakers.has(it) and not is_heard(it, spells, from, wanted))
    goes_off = visitors.any(it => {
      is_heard(it, spells, from, unhurried)
        and not is_heard(it, spells, unhurried, unhurried + max(pause, pace.minimum))
    })

    at = if comes_on and spell.span.from > last_call and ending is not :handover {
      // A last part that would be cut short anyway can wait for the one before.
      if ending is :cut_short and unhurried <= spell.span.from { unhurried } else { wanted }
    } else if (comes_on and wanted == unhurried) or (goes_off and unhurried <= last_call) {
      unhurried
    } else {
      continue
    }

    from = max(from, at)
    cuts.push(from)
  }

  cuts
}

// The spells are in order.
fn is_heard(person: Text, spells: [Scene], from: Int, to: Int) -> Bool {
  later = spells[spells.partition_point(it => it.span.to <= from)..]
  later[..later.partition_point(it => it.span.from < to)].any(it => it.speakers.has(person))
}

// A demo is over when the team has left, however long a guest stays on, unless that guest is
// sharing or may still have the floor. With no team, it lasts as long as the call.
fn end_of_demo(call: Call, spoken: [Turn], pace: Pace) -> Time {
  team_leaves = call.team().length()
  if team_leaves == 0 { return call.length() }
  last_words = spoken.filter(turn => turn.span.to + max(pause, pace.minimum) > team_leaves)
  busy = call.feeds.filter(feed => {
    feed.source.kind is :screen or last_words.any(turn => turn.person == feed.source.person)
  })

  max(team_leaves, busy.map(feed => feed.span.to).max() else 0)
}

// If several screens are being shared, the newest is the one that people are looking at.
pub fn screen_at(call: Call, at: Time) -> Source? {
  claim if result is some(shared) { shared.kind is :screen }

  screen((try call.shares.last_where(share => share.span.has(at))).person)
}

// Someone who's only finishing a sentence as the next person begins has already handed over.
fn speakers_at(spoken: [Turn], at: Time, pace: Pace) -> List<Text> {
  active = spoken.filter(turn => turn.span.has(at))
  newest = active.last() else return []
  active
    .filter(turn => turn == newest or turn.span.to - newest.span.from >= pace.interjection)
    .map(turn => turn.person)
}

// Joins neighbors that belong together, but never across a change of screen.
fn merge(scenes: [Scene], belong_together: fn(Scene, Scene) -> Bool) -> List<Scene> {
  claim every person: Text {
    not has_speaker(result, person) or has_speaker(scenes, person)
  }

  var merged = List<Scene>()
  for next in scenes {
    if edit merged.last() is some(last)
        and last.screen == next.screen
        and belong_together(last, next) {
      last.run_into(next, until: next.span.to)
    } else {
      merged.push(next)
    }
  }

  merged
}

// Gathers short spells into exchanges. One that's still too short takes time from the next spell,
// and shows that spell's speakers too, so that nobody is heard without being seen.
fn lengthen(spells: [Scene], pace: Pace) -> List<Scene> {
  claim every person: Text {
    not has_speaker(result, person) or has_speaker(spells, person)
  }

  var scenes = List<Scene>(), is_in_exchange = false
  for spell in spells {
    var from = spell.span.from
    if is_in_exchange and edit scenes.last() is some(last) and last.screen == spell.screen {
      needed = max(from, last.span.from + pace.minimum)
      from = if spell.span.to - needed < pace.minimum { spell.span.to } else { needed }
      if from > last.span.to { last.run_into(spell, until: from) }
    }

    span = Span.between(from, spell.span.to) else continue
    scenes.push(Scene { ..spell, span })
    is_in_exchange = span.length() < pace.minimum
  }

  scenes
}

fn Scene.run_into(edit self, next: Scene, until: Time) {
  claim every person in @speakers { (old @speakers).has(person) or next.speakers.has(person) }

  @span = Span { from: @span.from, to: until }
  for person in next.speakers {
    if not @speakers.has(person) { @speakers.push(person) }
  }
}
