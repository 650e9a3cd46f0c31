// Stet puts back what a crash took a moment after the page opens, and that arrives just as another
// tab's move does. Only its time tells them apart, since it was saved before this page opened.
import ./slots

var opened_at = Clock.now()

// Ask this when saved twigs arrive that this tab didn't save. Taking in the earlier page's twigs
// isn't a new save, so they count as recovered too, until there's been one since the page opened.
pub fn were_twigs_recovered() -> Bool { slots.current_diary.value.was_saved_before(@opened_at) }
