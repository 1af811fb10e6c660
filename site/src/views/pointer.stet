import ../rules/point { Point }

// Where the pointer is, in pixels from the window's corner.
pub fn pixel_of(event: PointerEvent) -> Point { Point { x: event.client_x, y: event.client_y } }
