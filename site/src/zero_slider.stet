// The slider for the zero mark. A browser moves a slider as soon as a finger lands on it, though
// that finger may only be scrolling, so the mark waits until it's clear what the finger is doing.
import ./inspection
import ./interview
import ./ring { Mm }

// In pixels. It takes more to be sure of a drag, since a swipe may begin with a wobble.
const least_swipe = 10.0
const least_drag = 24.0

// The page counts as moving for this long after it last scrolled.
const time_to_settle = 100ms

// A finger that's still `undecided` when it's lifted has tapped, or nudged the handle, to `place`.
type Finger = undecided(x: F64, y: F64, place: Mm?) | dragging | scrolling

pub view ZeroSlider() {
  var finger: Finger? = none
  var scrolled_at: Moment? = none
  live zero: Int = inspection.joint.zero

  task follow_scrolling {
    if not Window.matches_media("(any-pointer: coarse)") { return }
    loop {
      await Window.wait_for(["scroll"])
      @scrolled_at = Clock.now()
    }
  }

  // A finger that catches a page that's still moving is part of the scroll, as a second finger is.
  fn land(event: PointerEvent) {
    is_moving = @scrolled_at is some(then) and Clock.now() - then < time_to_settle
    @finger = if not (event.touch or event.pen) {
      none
    } else if is_moving or @finger is not none {
      :scrolling
    } else {
      :undecided(event.client_x, event.client_y, none)
    }
  }

  fn follow(event: PointerEvent) {
    some(:undecided(x, y, _)) = @finger else return
    (across, down) = ((event.client_x - x).abs(), (event.client_y - y).abs())
    if down >= max(across, least_swipe) {
      @finger = :scrolling
    } else if across >= least_drag {
      @finger = :dragging
    }
  }

  fn slide(place: Mm) {
    match @finger {
      none | some(:dragging) => interview.move_zero(place)
      some(:undecided(x, y, _)) => @finger = :undecided(x, y, place)
      some(:scrolling) => {}
    }
  }

  fn lift() {
    if @finger is some(:undecided(_, _, some(place))) { interview.move_zero(place) }
    @finger = none
  }

  // The browser cancels a pointer when it takes that finger over to scroll. The finger is still on
  // the slider, which mustn't then be moved as if by a mouse.
  fn give_up_finger() {
    if @finger is not none { @finger = :scrolling }
  }

  // A touch follows its `pointerdown`, except that a finger which joins a scroll doesn't get one.
  fn notice_touch() {
    if @finger is none { @finger = :scrolling }
  }

  // Neither of those fingers gets a `pointerup`. Without this, the slider would stay deaf to keys.
  fn end_touch() { @finger = none }

  <div class="zero-slider">
    <label for="zero">"Move the zero mark"</label>
    <input
      type="range"
      id="zero"
      min="0"
      max={inspection.joint.ring().girth - 1}
      value={@zero}
      disabled={interview.is_unfinished}
      on.input={slide(value)}
      on.pointerdown={land(event)}
      on.pointermove={follow(event)}
      on.pointerup={lift()}
      on.pointercancel={give_up_finger()}
      on.touchstart={notice_touch()}
      on.touchend={end_touch()}
      on.touchcancel={end_touch()}
    />
    <small>
      if @zero == 0 { "At the top" } else { "{@zero} mm past the top" }
    </small>
  </div>
}
