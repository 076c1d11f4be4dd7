// Says why a layout is as it is.
import ./call { Call }
import ./director { Reason }
import ./scenes { monologue_length }
import ./track { Clip }
import ./turns

// Those who have no seat, though they're in the call for some of a layout.
type LeftOut = nobody | only_guests | some_of_the_team

fn left_out_of(clip: Clip, call: Call) -> LeftOut {
  claim every feed in call.feeds {
    if feed.source.kind is :face
        and feed.span.overlaps(clip.span)
        and not clip.layout.shows(feed.source) {
      result is :some_of_the_team or (result is :only_guests and call.is_guest(feed.source.person))
    }
  }

  unseated = call.feeds.filter(feed => {
    feed.source.kind is :face
      and feed.span.overlaps(clip.span)
      and not clip.layout.shows(feed.source)
  })

  if unseated.is_empty() { return :nobody }
  if unseated.all(feed => call.is_guest(feed.source.person)) {
    :only_guests
  } else {
    :some_of_the_team
  }
}

// A layout that began with a remark may turn out to have a monologue in it.
fn in_hindsight(reason: Reason, clip: Clip, call: Call) -> Reason {
  if reason is :remark and has_long_turn(clip, call) { :monologue } else { reason }
}

fn has_long_turn(clip: Clip, call: Call) -> Bool {
  turns.of(call)
    .any(turn => (turn.span.shared_with(clip.span)?.length() else 0) >= monologue_length)
}

// All that's said of automatic layouts.
table wording(reason: Reason, left_out: LeftOut, shows_team: Bool) -> Str {
  :monologue    | _                 | _     => "One person has the floor for a good while."
  :remark       | :nobody           | _     => "One person speaks briefly, so the others stay in view."
  :remark       | :only_guests      | true  => "One person speaks briefly, so the team stays in view."
  :remark       | _                 | _     => "One person speaks briefly."
  :conversation | _                 | _     => "Two people are talking with each other."
  :discussion   | _                 | _     => "Several people are talking."
  :quiet        | :nobody           | _     => "Nobody has the floor, so everyone is shown."
  :quiet        | _                 | false => "Nobody has the floor, and guests are shown while the team is away."
  :quiet        | :only_guests      | true  => "Nobody has the floor, so only the team is shown."
  :quiet        | :some_of_the_team | true  => "Nobody has the floor."
  :presenting   | _                 | _     => "The presenter is talking over a shared screen."
  :questions    | _                 | _     => "Others are talking while a screen is shared."
  :silent_demo  | _                 | _     => "A screen is shared, and nobody has the floor."
}

// The clip is a whole one, in the finished video's time. Its reason is only why it began, and
// people may join or go on speaking after that.
pub fn of(clip: Clip, call: Call) -> Text {
  claim if result.contains("briefly") {
    every turn in turns.of(call) {
      min(turn.span.to, clip.span.to) - max(turn.span.from, clip.span.from) < 20_000
    }
  }

  // It says that everyone, the others or the team are shown only if each of them has a seat.
  claim every feed in call.feeds {
    if feed.source.kind is :face
        and feed.span.overlaps(clip.span)
        and not clip.layout.shows(feed.source) {
      not says_all_are_shown(result)
        and (call.is_guest(feed.source.person) or not says_team_is_shown(result))
    }
  }

  // The prover reads each sentence once, and then needs only to know which is chosen.
  prove every reason: Reason {
    every left_out: LeftOut {
      every shows_team: Bool {
        said = wording(reason, left_out, shows_team)
        (reason is :remark or not said.contains("briefly"))
          and (left_out is :nobody or not says_all_are_shown(said))
          and (left_out is not :some_of_the_team or not says_team_is_shown(said))
      }
    }
  }

  match clip.origin {
    :automatic(reason) =>
      wording(in_hindsight(reason, clip, call), left_out_of(clip, call), clip.shows_team(call))
    :pinned => "This stays as it is when the log or the pace changes."
    :borrowed(has_stand_ins) => if has_stand_ins {
      "This is under the minimum time, so it has the seats of a pin beside it, with stand-ins for tiles that have no picture."
    } else {
      "This is under the minimum time, so it has the layout of a pin beside it."
    }
    :vacant => "The log has nobody in the call at this time."
  }
}

spec fn says_all_are_shown(said: Str) -> Bool {
  said.contains("everyone") or said.contains("the others")
}

spec fn says_team_is_shown(said: Str) -> Bool {
  said.contains("team is shown") or said.contains("team stays")
}
