// The two handles that trim a clip, which a swipe that scrolls the page leaves alone.
import widgets/range_slider { Range }

// `undecided` has the point where it came down.
type Touch = trimming | undecided(x: F64, y: F64) | scrolling

// A browser lets a finger stray by up to this many pixels before it decides whether to scroll.
const touch_slop = 16.0

// The browser moves a handle to wherever a finger lands, even one that goes on to scroll. So that
// move is held back from the trim until the finger has gone sideways, or lifts from a tap.
pub view Handles(length: Int, edit range: Range, ...div) {
  var touch = Touch.trimming
  var handles = @range

  task follow_range {
    restart on @range

    @handles = @range
  }

  task settle {
    restart on @handles, @touch

    match @touch {
      :trimming => @range = @handles
      :undecided(_, _) => {}
      :scrolling => @handles = @range
    }
  }

  fn press(pointer: PointerEvent) {
    can_scroll = pointer.touch or pointer.pen
    @touch = if can_scroll { :undecided(pointer.client_x, pointer.client_y) } else { :trimming }
  }

  fn move(pointer: PointerEvent) {
    :undecided(x, y) = @touch else return
    sideways = (pointer.client_x - x).abs() - (pointer.client_y - y).abs()
    if sideways > touch_slop { @touch = :trimming }
    if sideways < -touch_slop { @touch = :scrolling }
  }

  // A scroll cancels the pointer, but the slider goes on hearing the finger until its touch ends.
  // A finger that lands during a scroll has a touch, and no pointer.
  <div
    class="handles"
    on.pointerdown={press(event)}
    on.pointermove={move(event)}
    on.pointerup={@touch = :trimming}
    on.pointercancel={@touch = :scrolling}
    on.touchstart={if @touch is :trimming { @touch = :scrolling }}
    on.touchend={@touch = :trimming}
    on.touchcancel={@touch = :trimming}
    ...
  >
    <range_slider.Slider
      aria-label="Trim"
      low_label="In"
      high_label="Out"
      max={length}
      value={edit @handles}
    />
  </div>
}
