// The songbook, as it's stored in the browser and shared by every tab.
import page
import storage
import ../examples
import ../songbook { Entry, Songbook }

// Earlier versions of the page kept the songbook here. It stands in until the first save.
live earlier_book = storage.slot("songbook", Songbook {})

// Of the areas, only :unsent outlasts a browser that's killed.
live book = storage.slot(
  "songbook",
  @earlier_book.value,
  area: :unsent,
  on.outside_change: @outside_changes += 1,
)

// This counts the changes that this tab didn't make.
pub var outside_changes = 0

pub live entries = @book.value.entries

pub live is_unreadable =
  @book.is_unreadable or (@book.found is none and @earlier_book.is_unreadable)

pub fn find(id: Str) -> Entry? { @book.value.find(id) }

pub fn has_receipt(id: Text) -> Bool { @book.value.receipts.has(id) }

// If no tune is stored, this is an example.
pub fn latest() -> Entry {
  @book.value.latest() else Entry { id: page.uuid(), song: examples.amazing_grace }
}

pub fn add_or_overwrite(entry: Entry) { @book.change(it => it.add_or_overwrite(entry)) }

pub fn add_if_missing(entry: Entry) { @book.change(it => it.add_if_missing(entry)) }

pub fn add_from_link(entry: Entry) { @book.change(it => it.add_from_link(entry)) }

pub fn remove(id: Text) { @book.change(it => it.remove(id)) }
