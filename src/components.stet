// The names of topics, and of the parts of the system. Each has only one spelling, so that two
// decisions about the same thing can't miss each other over a capital letter or a final slash.

const max_name_size = 64
const max_component_size = 200

fn is_name(text: Str) -> Bool {
  first = text.get(0) else return false
  text.size <= max_name_size
    and first is 'a'..='z' | '0'..='9'
    and text.bytes.all(byte => byte is 'a'..='z' | '0'..='9' | '-' | '_' | '.')
}

fn is_component(text: Str) -> Bool {
  path = text.strip_prefix("/") else return false
  text.size <= max_component_size and (path.is_empty() or path.split('/').all(is_name))
}

pub type TopicName = Text where is_name(it), "must be a lower-case name, such as database"

// "/" is the whole system, and "/backend/billing" is a part of "/backend".
pub type Component = Text where is_component(it), "must be a lower-case path, such as /backend/api"

// Whether `inner` is `outer` itself, or lies anywhere inside it.
pub fn covers(outer: Str, inner: Str) -> Bool {
  inner.starts_with(outer)
    and (outer == "/" or inner.size == outer.size or inner[outer.size] == '/')
}

expect covers(each("/", "/api", "/api/auth"), "/api/auth")
expect not covers("/api", each("/", "/api2", "/ap", "/web/api"))
expect is_name("database") and is_name("api-style") and is_name("a".repeat(64))
expect not is_name(each("", "Database", "data base", "a/b", "..", "é", "a".repeat(65)))
expect is_component(each("/", "/backend", "/backend/billing_v2.1", "/a".repeat(100)))
expect not is_component(each("", "backend", "/backend/", "//", "/a/../b", "/A", "/a".repeat(101)))
