import browser

// Once the page is up to date, scrolls just far enough to show the first match for a CSS selector.
pub action bring_into_view(selector: Text) {
  overlap if running

  await next_draw()
  if document.query_selector(selector) is some(found) { found.scroll_into_view(block: :nearest) }
}
