// What the browser keeps. The keys are written out, and not taken from the program, since a change
// to one would lose what players have saved.
import json
import test_tabs { BrowserTab, open_blank_tab }
import ../design { Design }

pub const progress_key = "borrowed-track.progress"
pub const journeys_key = "borrowed-track.unfinished"
pub const draft_key = "borrowed-track.draft"

// Opens "/" in a browser that has this text saved.
pub fn open_with_saved(key: Str, text: Str) -> BrowserTab {
  tab = open_blank_tab()
  tab.store(:local, key, text)
  tab.visit("/")
  tab
}

pub fn saved_draft(tab: BrowserTab) -> Design? {
  json.try_decode<Design>(try tab.stored(:local, draft_key))
}
