// Says why spending is excused, in a waiver or an exemption.
pub type Note = Text where not it.is_blank() and it.char_count() <= 200
