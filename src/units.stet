// The plain values that every part of the service shares.

pub type Name = Text where 1 <= it.char_count() <= 100 and not it.is_blank()
