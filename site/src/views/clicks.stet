// When a button goes on to stand for the next item, the second half of a double click would act on
// that one. Stet only ignores it if another control has taken the button's place.
pub fn is_repeat(event: PointerEvent) -> Bool { event.click_count > 1 }
