// What some programs write before UTF-8 text, to say that it's UTF-8.
pub const byte_order_mark = "\u{feff}"
