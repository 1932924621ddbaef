// Signing in reloads the page, so the browser puts back the scroll position of the visitor's
// screen, and ignores the address's #fragment. Any other reload should keep the reader's place.
import router

const key = "waiting-to-sign-in"

// For the screen that a visitor gets in place of the one that they asked for.
pub fn note_address() { _ = Storage.set(:tab, key, router.url) }

// For the screen that they then get.
pub fn go_to_fragment() {
  address = Storage.get(:tab, key) else return
  _ = Storage.set(:tab, key, none)
  if address != router.url { return }

  await next_draw()
  Window.scroll("html", 0, 0)
  if not router.fragment().is_empty() { Window.scroll_to(router.fragment()) }
}
