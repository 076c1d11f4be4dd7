// Places things along the timeline, as shares of its width.
import ../rules/span { Span, Time }
import ../state/editor

pub fn percent(at: Int) -> F64 { F64(at) * 100.0 / F64(max(editor.length, 1)) }

// The time under the pointer, to a tenth of a second.
pub fn time_at(event: PointerEvent) -> Time {
  tenths = (event.x / max(event.width, 1.0) * F64(editor.length) / 100.0).round()
  min(tenths.to_int_clamped(0, editor.length) * 100, editor.length)
}

pub view Bar(span: Span, children: view(), ...li) {
  <li
    style.position="absolute"
    style.left="{percent(span.from)}%"
    style.width="{percent(span.length())}%"
    ...
  >
    children()
  </li>
}
