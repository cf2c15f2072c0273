// A button that appears where another was just pressed gets the second half of a double click. Stet
// drops that for half a second, but some people's comes later.
pub fn is_second_click(event: PointerEvent) -> Bool { event.click_count > 1 }
