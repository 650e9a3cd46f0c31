// Where the browser keeps the diary and the sound's switch.
import storage
import ./diary { Diary }

// Each has two slots. This page saves in :unsent, since only that area outlasts a killed browser.
// The earlier page saved in :local, and its value stands in until this page has one of its own.
// The keys are written in each call, so that `stet check` would notice if one were lost.
pub live earlier_diary = storage.slot("one-feeler", Diary())
pub live current_diary = storage.slot("one-feeler", @earlier_diary.value, area: :unsent)

live earlier_sound = storage.slot("one-feeler-sound", true)
pub live current_sound = storage.slot("one-feeler-sound", @earlier_sound.value, area: :unsent)
