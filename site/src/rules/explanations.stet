// Says why a layout is as it is.
import ./call { Call }
import ./director { Reason }
import ./scenes { monologue_length }
import ./track { Clip }
import ./turns

// Those who have no seat, though they're in the call for some of a layout.
type LeftOut = nobody | only_guests | some_of_the_team

fn left_out_of(clip: Clip, call: Call) -> LeftOut {
  unseated = call.feeds.filter(feed => {
    feed.source.kind is :face
      and feed.span.overlaps(clip.span)
      and not clip.layout.shows(feed.source)
  })

  if unseated.is_empty() { return :nobody }
  if unseated.all(feed => call.is_guest(feed.source.person)) {
    :only_guests
  } else {
    :some_of_the_team
  }
}

fn has_long_turn(clip: Clip, call: Call) -> Bool {
  turns.of(call).any(
    turn => turn.span.shared_with(clip.span) is some(part) and part.length() >= monologue_length
  )
}

table wording(reason: Reason, left_out: LeftOut, shows_team: Bool) -> Str {
  _       | :nobody           | _     => reason.explanation
  :quiet  | _                 | false => "Nobody has the floor, and guests are shown while the team is away."
  :quiet  | :only_guests      | true  => "Nobody has the floor, so only the team is shown."
  :quiet  | :some_of_the_team | true  => "Nobody has the floor."
  :remark | :only_guests      | true  => "One person speaks briefly, so the team stays in view."
  :remark | _                 | _     => "One person speaks briefly."
  _       | _                 | _     => reason.explanation
}

// The clip is a whole one, in the finished video's time. Its reason is only why it began, and
// people may join or go on speaking after that.
pub fn of(clip: Clip, call: Call) -> Text {
  claim if result.contains("briefly") {
    every turn in turns.of(call) {
      min(turn.span.to, clip.span.to) - max(turn.span.from, clip.span.from) < 20_000
    }
  }

  // It says that everyone, the others or the team are shown only if each of them has a seat.
  claim every feed in call.feeds {
    if feed.source.kind is :face
        and feed.span.overlaps(clip.span)
        and not clip.layout.shows(feed.source) {
      not result.contains("everyone")
        and not result.contains("the others")
        and (call.is_guest(feed.source.person)
          or not (result.contains("team is shown") or result.contains("team stays")))
    }
  }

  match clip.origin {
    :automatic(:remark) if has_long_turn(clip, call) => Reason.monologue.explanation
    :automatic(reason) => wording(reason, left_out_of(clip, call), clip.shows_team(call))
    :pinned => "This stays as it is when the log or the pace changes."
    :borrowed(has_stand_ins) => if has_stand_ins {
      "This is under the minimum time, so it has the seats of a pin beside it, with stand-ins for tiles that have no picture."
    } else {
      "This is under the minimum time, so it has the layout of a pin beside it."
    }
    :vacant => "The log has nobody in the call at this time."
  }
}
