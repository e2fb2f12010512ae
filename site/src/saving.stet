// Keeps the inspection in the browser, and works out which weld to show from what's kept there.
import storage
import ./inspection { Inspection }

// This release saves in an area that outlasts a browser that's killed. Earlier releases used the
// usual one, which can lose a minute's work, so that's only ever read.
type Area = lasting | usual

// The weld on show is the last that could be read from an area, or else the example. That's a
// stand-in if the page opened on a save that it couldn't read.
type Source = saved(Area) | stand_in(Area) | first_visit

// What's on show in place of a save that can't be read.
pub type Fallback = example | last_weld

// `on.outside_change` runs when another tab changes the weld on show.
pub helper browser_save(example: Inspection, on.outside_change) {
  live lasting =
    storage.slot("inspection", example, area: :unsent, on.outside_change: on.outside_change())

  live usual = storage.slot("inspection", example, on.outside_change: hear_earlier_release())

  // What becomes unreadable later doesn't take away the weld that's on show.
  var opened_unreadable =
    @lasting.is_unreadable or (@lasting.found is none and @usual.is_unreadable)

  live source: Source = if @lasting.found is not none {
    :saved(:lasting)
  } else if @opened_unreadable and @lasting.is_unreadable {
    :stand_in(:lasting)
  } else if @usual.found is not none {
    :saved(:usual)
  } else if @opened_unreadable {
    :stand_in(:usual)
  } else {
    :first_visit
  }

  live follows_usual = @source is :saved(:usual) | :stand_in(:usual) | :first_visit

  pub live shown: Inspection = if @follows_usual { @usual.value } else { @lasting.value }
  pub live has_failed = @lasting.has_failed

  // It's none unless there's a save that can't be read.
  pub live fallback: Fallback? = if @lasting.is_unreadable
      or (@follows_usual and @usual.is_unreadable) {
    if @source is :stand_in(_) { :example } else { :last_weld }
  } else {
    none
  }

  pub fn set(next: Inspection) { @lasting.set(next) }

  fn hear_earlier_release() {
    if @follows_usual { on.outside_change() }
  }
}
