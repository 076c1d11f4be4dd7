// Divides a scene into parts, so that two kinds of speaker are on screen for only some of it.
// - A latecomer first speaks less than the minimum time before a share's start or end, or the
//   demo's end. They're brought on for just the last minimum time.
// - A guest comes on with their own turn, and goes once they've finished.
// Everyone else who speaks in the scene is a speaker in each of its parts.
import ./call { Call, face }
import ./pace { Pace }
import ./scenes { Scene, grace_period, monologue_length, screen_at }
import ./span { Span, Time }

// What comes at a scene's end. A layout can run on past a `handover` to other speakers. It
// shouldn't delay `new_slides`, and it's `cut_short` when its share or the demo is over.
type Ending = handover | new_slides | cut_short

// The course of one scene. Each of its `spells` has one set of speakers, and they're in order.
type Course { span: Span, spells: List<Scene>, ending: Ending, pace: Pace }

// `spells` are those of the whole demo.
pub fn of(scene: Scene, spells: [Scene], demo: Span, call: Call, pace: Pace) -> List<Scene> {
  claim every part in result {
    every person in part.speakers { scene.speakers.has(person) }
  }

  course = Course {
    span: scene.span,
    spells: spells.filter(spell => spell.span.overlaps(scene.span)),
    ending: ending_of(scene, call, demo),
    pace,
  }

  whole = course.with_roles(scene, call)
  scene.span.cut_at(course.cuts(whole)).map(span => course.part_of(whole, span))
}

fn ending_of(scene: Scene, call: Call, demo: Span) -> Ending {
  at = scene.span.to
  if at == demo.to { return :cut_short }
  if screen_at(call, at) == scene.screen { return :handover }
  is_share_over =
    scene.screen is some(shared) and call.feeds_at(at).all(feed => feed.source != shared)
  if is_share_over { :cut_short } else { :new_slides }
}

// Says which of the scene's speakers are latecomers, and which are guests. Someone can be both.
fn Course.with_roles(self, scene: Scene, call: Call) -> Scene {
  late = scene.speakers.filter(person => @is_latecomer(person))
  dropped = @gone_before_slides(late, call)
  speakers = scene.speakers.filter(person => not dropped.has(person))
  Scene {
    ..scene,
    speakers,
    latecomers: late.filter(person => not dropped.has(person)),
    guests: guests_beside_team(speakers, @span, call),
  }
}

// The times at which to bring someone on, or take them off.
fn Course.cuts(self, whole: Scene) -> List<Time> {
  both_kinds = whole.latecomers + whole.guests
  var cuts = List<Time>(), part_from: Int = @span.from
  for spell in @spells {
    at = @cut_for_last_words(both_kinds, spell, part_from)
      else @cut_for_guests_turn(whole.guests, spell, part_from)
      else @cut_after_guests_turn(whole.guests, spell, part_from)
      else continue
    part_from = max(part_from, at)
    cuts.push(part_from)
  }

  cuts
}

// A part of a long scene is long too, unless only latecomers speak in it.
fn Course.part_of(self, whole: Scene, span: Span) -> Scene {
  speakers = whole.speakers.filter(person => {
    not whole.is_divided_around(person) or @is_heard(person, span.from, span.to)
  })

  are_all_late = not speakers.is_empty() and speakers.all(person => whole.latecomers.has(person))
  Scene {
    ..whole,
    span,
    speakers,
    is_long: @span.length() >= monologue_length and not are_all_late,
  }
}

// Latecomers.

// The last moment at which a part can begin and still have the minimum time.
fn Course.last_start(self) -> Int { @span.to - @pace.minimum }

fn Course.is_last_words(self, spell: Scene) -> Bool {
  @ending is not :handover and spell.span.from > @last_start()
}

// A scene of under the minimum time has no earlier part to keep anyone out of.
fn Course.is_latecomer(self, person: Text) -> Bool {
  @span.length() >= @pace.minimum
    and @spells.first_where(spell => spell.speakers.has(person)) is some(first)
    and @is_last_words(first)
}

// These latecomers aren't shown at all, since the layout that followed their leaving would make the
// slides wait.
fn Course.gone_before_slides(self, latecomers: [Text], call: Call) -> List<Text> {
  if @ending is not :new_slides { return [] }
  staying = call.feeds_at(@span.to).map(feed => feed.source)
  latecomers.filter(person => not staying.has(face(person)))
}

// Last words come on for the last minimum time, and so do a guest's who spoke earlier and has gone.
// That may leave the part before too short for a layout, and then one layout covers both.
fn Course.cut_for_last_words(self, people: [Text], spell: Scene, part_from: Int) -> Int? {
  if not (@is_last_words(spell) and @brings_on(people, spell, part_from)) { return none }

  // A last part that's cut short anyway can wait for the one before to have its minimum time.
  part_can_end = part_from + @pace.minimum
  can_wait = @ending is :cut_short and part_can_end <= spell.span.from
  if can_wait { max(part_can_end, @last_start()) } else { @last_start() }
}

// Guests.

// With no team to make way for, guests are like any other speakers.
fn guests_beside_team(speakers: [Text], span: Span, call: Call) -> List<Text> {
  is_team_there =
    call.feeds.any(feed => not call.is_guest(feed.source.person) and feed.span.overlaps(span))
  speakers.filter(person => is_team_there and call.is_guest(person))
}

// A guest comes on with their turn, if the part before has had the minimum time by then. If it
// hasn't, they're in that part from its start.
fn Course.cut_for_guests_turn(self, guests: [Text], spell: Scene, part_from: Int) -> Int? {
  at = @start_for(spell)
  if part_from + @pace.minimum <= at and @brings_on(guests, spell, part_from) { at } else { none }
}

// A guest goes once their part has had the minimum time, and they won't speak again soon. If the
// scene has less than the minimum time left, they stay until its end.
fn Course.cut_after_guests_turn(self, guests: [Text], spell: Scene, part_from: Int) -> Int? {
  at = max(@start_for(spell), part_from + @pace.minimum)
  if at > @last_start() { return none }
  has_one_finished = guests.any(guest => {
    @is_heard(guest, part_from, at) and not @is_heard(guest, at, at + grace_period(@pace))
  })

  if has_one_finished { at } else { none }
}

// Both kinds.

// A part for this spell begins with it, or sooner if it would otherwise lack the minimum time.
fn Course.start_for(self, spell: Scene) -> Int { min(spell.span.from, @last_start()) }

// Whether one of these people speaks in the spell, and isn't in the part before it already.
fn Course.brings_on(self, people: [Text], spell: Scene, part_from: Int) -> Bool {
  people.any(person => {
    spell.speakers.has(person) and not @is_heard(person, part_from, @start_for(spell))
  })
}

fn Course.is_heard(self, person: Text, from: Int, to: Int) -> Bool {
  later = @spells[@spells.partition_point(it => it.span.to <= from)..]
  later[..later.partition_point(it => it.span.from < to)].any(it => it.speakers.has(person))
}
