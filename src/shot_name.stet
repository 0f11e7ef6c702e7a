// What a shot's files are called: NAME-000001.pgm and so on, or .ppm for color, and NAME.txt.
import file_trees
import ./picture { Color }

pub type ShotName = Text
  where is_well_formed(it),
    "has to be 1 to 64 ASCII letters, digits, hyphens or underscores, and begin with a letter or a digit",
    not it.equals_no_case_ascii("report"),
    "can't be report, since report.txt is where refocus keeps its report"

fn is_well_formed(name: Str) -> Bool {
  1 <= name.size <= 64
    and name[0] is not '-' | '_'
    and name.bytes.all(byte => byte is 'a'..='z' | 'A'..='Z' | '0'..='9' | '-' | '_')
}

pub fn report_file(name: ShotName) -> Text { "{name}.txt" }

pub fn picture_file(name: ShotName, index: Size, color: Color) -> Text {
  "{name}-{(index + 1).zero_pad(6)}.{color.extension}"
}

const ending_size = "-000001.pgm".size

pub fn is_picture_of(name: ShotName, file: Str) -> Bool {
  (digits, some(extension)) =
    (file.strip_prefix("{name}-") else return false).cut('.') else return false
  digits.size == 6
    and digits.bytes.all(byte => byte.is_digit())
    and Color.all.any(color => extension == color.extension)
}

// A run that's killed may leave the hidden file that was to become a picture.
pub fn is_draft_of(name: ShotName, file: Str) -> Bool {
  file_trees.is_unfinished(file)
    and is_picture_of(name, file.trim_prefix(".").first_bytes(name.size + ending_size))
}

// For a report or picture of this name in any case, returns the file as this name spells it.
pub fn respelled(name: ShotName, file: Str) -> Text? {
  if not file.starts_with_no_case_ascii(name) { return none }
  own = "{name}{file[name.size..]}"
  if own == report_file(name) or is_picture_of(name, own) { own } else { none }
}

spec fn is_file_of(name: ShotName, file: Str) -> Bool {
  file == report_file(name) or is_picture_of(name, file) or is_draft_of(name, file)
}

// However alike two names are, no file belongs to both.
pub proof fn names_share_no_file(name: ShotName, other: ShotName, file: Str) {
  require name != other
  claim not (is_file_of(name, file) and is_file_of(other, file))
}

// So the next shot of this name finds it. A command line can't hold a million frames.
pub proof fn picture_is_its_own(name: ShotName, index: Size, color: Color) {
  require index < 999_999
  claim is_picture_of(name, picture_file(name, index, color))
}
