// The timeline: a ruler, the layouts and a lane for each person. Dragging on it scrubs, unless the
// drag begins on a cut or an end of a trim.
import icons
import page
import ../rules/span { hour, second }
import ../rules/timecode
import ../state/cuts
import ../state/editor
import ../state/playback
import ./clips { Clips }
import ./controls { IconButton }
import ./lanes
import ./pace_sliders { PaceSliders }
import ./scale
import ./trim_marks { Handles, Shading }

const max_zoom = 64
const snap_pixels = 5.0
const tick_seconds = [1, 2, 5, 10, 15, 30, 60, 120, 300, 600, 900, 1800, 3600, 7200]

var zoom = 1

pub view Timeline() {
  var is_scrubbing = false

  task follow_playhead {
    run while @zoom > 1 and not @is_scrubbing and not cuts.is_dragging
    restart on playback.playhead, @zoom

    await next_draw()
    reveal_playhead()
  }

  fn press(event: PointerEvent) {
    if event.button != 0 { return }
    @is_scrubbing = not cuts.is_dragging
    playback.pause()
    move(event)
    Window.focus("ruler")
  }

  fn move(event: PointerEvent) {
    if @is_scrubbing { playback.seek(scale.time_at(event)) }
    if cuts.is_dragging {
      cuts.drag_to(scale.time_at(event), reach: scale.time_at(PointerEvent {
        ..event,
        x: snap_pixels,
      }))
    }
  }

  fn release(is_interrupted: Bool) {
    @is_scrubbing = false
    if is_interrupted { cuts.cancel() } else { cuts.drop() }
  }

  <section aria-label="Timeline">
    <div id="scroller">
      <div id="sheet" style.width="{@zoom * 100}%">
        <div id="names">
          <p class="top">
            "Layouts" if not editor.call.people.is_empty() { <small>"Guest?"</small> }
          </p>
          for person in editor.call.people { <lanes.Name person={person}/> }
        </div>
        <div
          id="tracks"
          class.dragging={cuts.is_dragging}
          on.pointerdown={press(event)}
          on.pointermove={move(event)}
          on.pointerup={release(is_interrupted: false)}
          on.pointercancel={release(is_interrupted: true)}
        >
          <div class="top"><Ruler/><Clips/><Handles/></div>
          for person in editor.call.people { <lanes.Lane person={person}/> }
          <Shading/>
          <div id="playhead" style.left="{scale.percent(playback.playhead)}%"></div>
        </div>
      </div>
    </div>
    <Footer/>
  </section>
}

fn reveal_playhead() {
  box = page.rect("#scroller") else return
  sheet = page.rect("#sheet") else return
  names = page.rect("#names") else return
  playhead = page.rect("#playhead") else return
  if names.x + names.width <= playhead.x < box.x + box.width { return }
  left = playhead.x - sheet.x - box.width / 2.0
  Window.scroll(
    "scroller",
    left.to_int_clamped(0, 1 << 24),
    (box.y - sheet.y).to_int_clamped(0, 1 << 24),
  )
}

view Ruler() {
  live step = tick_seconds
      .map(it => it * second)
      .first_where(it => editor.length <= it * 12 * @zoom)
    else (6 * hour)

  <div
    id="ruler"
    class="ruler"
    role="slider"
    tabindex="0"
    aria-label="Playhead"
    aria-valuemin="0"
    aria-valuemax={editor.length / second}
    aria-valuenow={playback.playhead / second}
    aria-valuetext={timecode.show_tenths(playback.playhead)}
  >
    for tick in 0..editor.length.ceil_div(@step) {
      <span style.left="{scale.percent(tick * @step)}%">{timecode.show(tick * @step)}</span>
    }
  </div>
}

view Footer() {
  <footer>
    <PaceSliders/>
    <div class="extras">
      <lanes.Legend/>
      <IconButton
        icon={icons.zoom_out}
        label="Zoom out"
        disabled={@zoom == 1}
        on.click={@zoom /= 2}
      />
      <IconButton
        icon={icons.zoom_in}
        label="Zoom in"
        disabled={@zoom == max_zoom}
        on.click={@zoom *= 2}
      />
    </div>
  </footer>
}
