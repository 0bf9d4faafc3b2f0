// Saves for a test to start from. An ordinary one is a Diary, so any JSON that a test spells out is
// old or damaged on purpose.
import json
import test_tabs { BrowserTab, open_tab }
import ../year { Diary }

const slot = "offers.diary"

pub fn saved_text(tab: BrowserTab) -> Text? { tab.stored(:local, slot) }

// An open page takes either of these for another tab's save.
pub fn store_save(tab: BrowserTab, diary: Diary) { store_raw_save(tab, json.encode(diary)) }

pub fn store_raw_save(tab: BrowserTab, text: Str) { tab.store(:local, slot, text) }

pub fn open_save(diary: Diary) -> BrowserTab { open_raw_save(json.encode(diary)) }

pub fn open_raw_save(text: Str) -> BrowserTab {
  tab = open_tab("/")
  store_raw_save(tab, text)
  tab.reload()
  tab
}
