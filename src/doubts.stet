// The reasons for which an image stays unfiled.

pub table Doubt      | reason: Str {
  no_property        | "its name gives no known property"
  unbacked_word      | "no sibling shows whether a word is its property or part of its name"
  several_properties | "its name could mean more than one property"
  ambiguous_letter   | "its letter could stand for more than one property"
  inverted           | "its name says that it's inverted, so it may mean the opposite"
  opposite_answer    | "its answer is the opposite of what its name says"
  preview            | "it looks like a preview"
  ambiguous_number   | "a number in its name could be a resolution, a tile or a variant"
  wrong_size         | "the resolution in its name disagrees with the list of dimensions"
  several_tiles      | "its name gives more than one tile"
  signed_tile        | "a hyphen in its tile could be a minus sign"
  not_listed         | "the list of dimensions leaves it out"
  has_rival          | "another image has the same property, tile and resolution"
  not_preferred      | "another image in a preferred format takes its place"
  name_too_long      | "its uniform name would be too long for a disk"
  not_a_file         | "it's a link or a device, and those aren't followed"
}
