// Long lists are shown a page at a time.

const page_size = 20

// Pages are numbered from 1, and an empty list has one.
pub data Page<T> { items: [T], number: Size, count: Size }

// A page that isn't there gives the nearest one that is.
pub fn page_of<T>(all: [T], wanted: Int) -> Page<T> {
  count = max(1, all.size.ceil_div(page_size))
  number = wanted.clamp(1, count)
  Page { items: all[(number - 1) * page_size..min(number * page_size, all.size)], number, count }
}
