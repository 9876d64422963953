// A box that never grows, since that would push her buttons out of sight. What's in it shrinks to
// fit. If that would make it too small, it scrolls, above a button that says there's more.
import browser
import icons { Icon }

const size_steps = 16

fn set_fit(content: HTMLElement, fit: F64) { content.style.set_property("--fit", "{fit}") }

// Sets the largest size that fits, and returns whether any does.
fn shrink_to_fit(content: HTMLElement, height: F64) -> Bool {
  for step in reverse 0..=size_steps {
    set_fit(content, F64(step) / F64(size_steps))
    if content.get_bounding_client_rect().height <= height { return true }
  }

  false
}

fn part_of(box: HTMLElement, selector: Str) -> HTMLElement {
  box.query_selector(selector)?.as<HTMLElement>() else panic("a Fitted has no {selector}")
}

// The children take their size from the CSS variable --fit, which is 1 for their largest and 0 for
// their smallest. It's `scrolling_fit` if they have to scroll anyway.
pub view Fitted(children: view(), scrolling_fit: F64 = 0.0) {
  var box: HTMLElement? = none
  var has_more = false
  var is_at_end = false

  fn fit(outer: HTMLElement) {
    content = part_of(outer, ".content")
    @has_more = not shrink_to_fit(content, outer.get_bounding_client_rect().height)
    if @has_more { set_fit(content, scrolling_fit) }
    part_of(outer, ".opening").scroll_top = 0
    @is_at_end = false
  }

  fn keep_fitting(outer: HTMLElement) {
    @box = outer
    fit(outer)
    ResizeObserver(_ => fit(outer)).observe(outer)
    MutationObserver(_ => fit(outer))
      .observe(part_of(outer, ".content"), child_list: true, character_data: true, subtree: true)
  }

  fn follow_scrolling() {
    opening = part_of(@box else return, ".opening")
    @is_at_end = opening.scroll_top + 1.0 >= F64(opening.scroll_height - opening.client_height)
  }

  // Each turn leaves half of the last in sight, so that she can keep her place.
  fn turn() {
    opening = part_of(@box else return, ".opening")
    opening.scroll_top = if @is_at_end {
      0.0
    } else {
      opening.scroll_top + F64(opening.client_height) / 2.0
    }

    follow_scrolling()
  }

  <div class="fitted" class.has-more={@has_more} on.mount={keep_fitting(element)}>
    <div class="opening" on.scroll={follow_scrolling()}><div class="content">children()</div></div>
    if @has_more {
      <button class="plain more" on.click={turn()}>
        if @is_at_end {
          <Icon name={icons.chevrons_up}/>"To the top"
        } else {
          <Icon name={icons.chevrons_down}/>"More"
        }
      </button>
    }
  </div>
}
