// The page's address, which is a home-made garage's link while that's open.
import browser
import router

pub fn link_to(fragment: Str) -> Text {
  "{window.origin}{router.url.cut('#').0.cut('?').0}#{fragment}"
}

// This adds nothing to the history, just as picking a garage never has.
pub fn show(fragment: Str) {
  if router.fragment() == fragment { return }
  var page = router.url.cut('#').0

  // A path that began with two slashes would be taken for another site.
  while page.starts_with("//") { page = page[1..] }
  to = if fragment.is_empty() { Text(page) } else { "{page}#{fragment}" }
  router.replace(Href.on_this_site(to) else panic("the page is on its own site"))
}
