// Whether the pointer is within the edges of the element that hears the event.
pub fn is_inside(event: PointerEvent) -> Bool {
  0 <= event.x <= event.width and 0 <= event.y <= event.height
}
