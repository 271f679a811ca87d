// The catalogs that the scripts share, and help with writing a large one.

pub const small_catalog: [u8] = embed "../../src/small_catalog.json"
pub const example_catalog: [u8] = embed "../../example_catalog.json"

// A JSON object with these members.
pub fn members(count: Int, member: fn(Int) -> Text) -> Text {
  "\{" + List.filled_by(count, member).join(", ") + "}"
}
