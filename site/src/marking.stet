// Lets a flaw or an earlier repair be placed by dragging along the drawing. That only fills in the
// two fields, which can then be corrected before they're recorded.
import ./dial { Dial }
import ./inspection
import ./interview
import ./shapes { place_at }
import ./stroke { Stroke }

// The fields' earlier text is kept, in case the browser cancels the drag.
data Drag { pointer: Int, stroke: Stroke, start: Text, length: Text }

pub view MarkableDial() {
  var drag: Drag? = none
  live can_mark = inspection.stage is :repairs | :flaws

  fn fill(start: Str, length: Str) {
    interview.enter(it => (it.start, it.length) = (start, length))
  }

  fn begin(event: PointerEvent) {
    (x, y) = from_center(event)
    if not @can_mark or event.button != 0 or @drag is not none or x * x + y * y < 0.2 { return }
    anchor = place_at(inspection.joint, x, y)
    (start, length) = (copy interview.entry.start, copy interview.entry.length)
    @drag = Drag { pointer: event.id, stroke: Stroke { anchor }, start, length }
    fill("{anchor}", length)
  }

  fn follow(event: PointerEvent) {
    held = @drag else return
    if held.pointer != event.id or not @can_mark { return }
    (x, y) = from_center(event)
    ring = inspection.joint.ring()
    stroke = held.stroke.moved_to(ring, place_at(inspection.joint, x, y))
    if stroke.arc(ring) is some(arc) {
      fill("{arc.start}", "{arc.length}")
    } else {
      fill("{stroke.anchor}", held.length)
    }

    @drag = Drag { ..held, stroke }
  }

  fn finish(event: PointerEvent, is_canceled: Bool) {
    held = @drag else return
    if held.pointer != event.id { return }
    if is_canceled { fill(held.start, held.length) }
    @drag = none
  }

  <div
    class="marking"
    class.can-mark={@can_mark}
    on.pointerdown={begin(event)}
    on.pointermove={follow(event)}
    on.pointerup={finish(event, false)}
    on.pointercancel={finish(event, true)}
  >
    <Dial
      found={inspection.assessment}
      is_complete={inspection.stage is :verdict}
      draft={interview.draft}
    />
  </div>
}

// The drawing's edges are at -1 and 1.
fn from_center(event: PointerEvent) -> (F64, F64) {
  (2.0 * event.x / event.width - 1.0, 2.0 * event.y / event.height - 1.0)
}
