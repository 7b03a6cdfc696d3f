// The names of topics, and of the parts of the system. Each has only one spelling, so that two
// decisions about the same thing can't miss each other over a capital letter or a final slash.

const max_name_size = 64
const max_component_size = 200

fn is_name(text: Str) -> Bool {
  first = text.get(0) else return false
  text.size <= max_name_size
    and first is 'a'..='z' | '0'..='9'
    and text.bytes.all(byte => byte is 'a'..='z' | '0'..='9' | '-' | '_' | '.')
}

fn is_component(text: Str) -> Bool {
  path = text.strip_prefix("/") else return false
  text.size <= max_component_size and (path.is_empty() or path.split('/').all(is_name))
}

pub type TopicName = Text where is_name(it), "must be a lower-case name, such as database"

// "/" is the whole system, and "/backend/billing" is a part of "/backend".
pub type Component = Text where is_component(it), "must be a lower-case path, such as /backend/api"

// Whether `inner` is `outer` itself, or lies anywhere inside it.
pub fn covers(outer: Str, inner: Str) -> Bool {
  // The whole system covers every path.
  claim if outer == "/" { result == inner.starts_with("/") }

  // Any other component covers just the paths that begin with all of its names, so "/api" doesn't
  // cover "/api2".
  claim if outer != "/" { result == outer.parts('/').is_prefix_of(inner.parts('/')) } by {
    names_match_as_text_does(outer, inner)
  }

  inner.starts_with(outer)
    and (outer == "/" or inner.size == outer.size or inner[outer.size] == '/')
}

// Components form a tree. So of two choices that cover one component, one is always inside the
// other, and "the most specific" has a meaning.
pub proof fn components_nest(a: Str, b: Str, c: Str) {
  claim covers(a, a)
  claim if covers(a, b) and covers(b, c) { covers(a, c) }
  claim if covers(a, b) and a != b { a.size < b.size }
  claim if covers(a, c) and covers(b, c) and a.size <= b.size { covers(a, b) }
}

proof fn names_match_as_text_does(outer: [u8], inner: [u8]) {
  claim outer.parts('/').is_prefix_of(inner.parts('/'))
    == (outer.is_prefix_of(inner) and (inner.size == outer.size or inner[outer.size] == '/'))

  (first, all) = (outer.parts('/'), inner.parts('/'))
  if first.is_prefix_of(all) {
    parts_rejoin(outer, first, "/")
    parts_rejoin(inner, all, "/")
    if first.size < all.size { join_of_prefix(all, first.size) }
  }
}

proof fn join_of_prefix(names: [[u8]], count: Int) {
  require 0 < count < names.size
  claim (names[..count].join("/") + "/").is_prefix_of(names.join("/"))
}

expect covers(each("/", "/api", "/api/auth"), "/api/auth")
expect not covers("/api", each("/", "/api2", "/ap", "/web/api"))
expect is_name("database") and is_name("api-style") and is_name("a".repeat(64))
expect not is_name(each("", "Database", "data base", "a/b", "..", "é", "a".repeat(65)))
expect is_component(each("/", "/backend", "/backend/billing_v2.1", "/a".repeat(100)))
expect not is_component(each("", "backend", "/backend/", "//", "/a/../b", "/A", "/a".repeat(101)))
