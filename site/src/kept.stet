// The saves that some version of the page couldn't read, and the state of the two notices about
// them: that this version can't read the present one, and that it can read one that was kept. Stet
// sets each aside under the first free key of "covered-loom.unread", "covered-loom.unread.2" and so
// on, unless one of them has the same text.
import json
import storage
import ./bench
import ./rules/workbook { Workbook }

const first_key = "covered-loom.unread"

// This takes the place of a save that's been brought back. If its key were freed, the next save to
// be kept would go there, and pass for an older one.
const spent = "brought back"

// The next move replaces a save that can't be read, and the notice has to outlast that.
pub var shows_unread_notice = bench.is_save_unreadable

// The keys of the saves that are on offer, oldest first.
pub var offers = kept_keys().filter(key => read(key) is not none)

live other_tabs = storage.watch(first_key, on.outside_change: drop_spent_offers())

fn kept_keys() -> List<Text> {
  Storage.keys(:local)
    .filter(key => key.starts_with(first_key))
    .sorted_by(key => (key.size, key[..]))
}

fn read(key: Str) -> Workbook? { json.try_decode<Workbook>(try Storage.get(:local, key)) }

fn drop_spent_offers() { @offers.retain(key => read(key) is not none) }

pub fn dismiss_unread_notice() { @shows_unread_notice = false }

pub fn dismiss_offers() { @offers.clear() }

// Another tab may have got there first. If the work can't be saved, this is still its only copy.
pub fn bring_back(key: Str) {
  if read(key) is some(save) and bench.bring_back(save) { _ = Storage.set(:local, key, spent) }
  drop_spent_offers()
}
