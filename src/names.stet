// What officers, skills, duties and planners are called.

const max_name_size = 64

// A name is one word of a line, and has only one spelling, so that "PC7" and "pc7" can't be booked
// as two officers.
pub type Name = Text where is_name(it)

fn is_name(text: Str) -> Bool {
  1 <= text.size <= max_name_size
    and text.bytes.all(byte => byte is 'a'..='z' | '0'..='9' | '-' | '_' | '.')
}
