// Says why a layout is as it is.
import ./call { Call }
import ./director { Reason }
import ./track { Clip }
import ./turns

// A guest may join after a layout was chosen, so its reason alone can't say who's left out.
table with_guests_left_out(reason: Reason, shows_team: Bool) -> Str {
  :quiet  | true  => "Nobody has the floor, so only the team is shown."
  :quiet  | false => "Nobody has the floor, and guests are shown while the team is away."
  :remark | true  => "One person speaks briefly, so the team stays in view."
  _       | _     => reason.explanation
}

pub fn of(clip: Clip, call: Call) -> Text {
  claim if result.contains("briefly") {
    every turn in turns.of(call) {
      min(turn.span.to, clip.span.to) - max(turn.span.from, clip.span.from) < 20_000
    }
  }

  // It says that everyone, the others or the team are shown only if each of them has a seat.
  claim every feed in call.feeds {
    if feed.source.kind is :face
        and feed.span.overlaps(clip.span)
        and not clip.layout.shows(feed.source) {
      not result.contains("everyone")
        and not result.contains("the others")
        and (call.is_guest(feed.source.person)
          or not (result.contains("team is shown") or result.contains("team stays")))
    }
  }

  match clip.origin {
    :automatic(reason) => if clip.leaves_out_guests(call) {
      with_guests_left_out(reason, clip.shows_team(call))
    } else {
      reason.explanation
    }
    :pinned => "This stays as it is when the log or the pace changes."
    :borrowed(has_stand_ins) => if has_stand_ins {
      "This is under the minimum time, so it has the seats of a pin beside it, with stand-ins for tiles that have no picture."
    } else {
      "This is under the minimum time, so it has the layout of a pin beside it."
    }
    :vacant => "The log has nobody in the call at this time."
  }
}
