// Decides which files are chapters, and what their braille is called. A name is a path below the
// watched folder, such as "volume 1/cells.txt".

pub type Extension = Text
  where is_extension(it), "has to be lower-case letters and digits, as in txt"

fn is_extension(text: Str) -> Bool {
  not text.is_empty() and text.bytes.all(byte => byte is 'a'..='z' | '0'..='9')
}

pub const usual_types: List<Extension> = [
  "txt", "md", "html", "htm", "xhtml", "xml", "tex", "rtf", "docx", "odt", "epub",
]

pub type Naming { types: List<Extension>, pub readonly braille_type: Extension }
  claim not @types.has(@braille_type)

// Returns none if braille files would themselves count as chapters.
pub fn Naming.of(types: List<Extension>, braille_type: Extension) -> Naming? {
  claim (result is none) == types.has(braille_type)

  if types.has(braille_type) { none } else { Naming { types, braille_type } }
}

// Hidden files and folders belong to editors, to version control or to this program. Word begins
// the name of its lock file with "~$".
pub fn is_hidden(name: Str) -> Bool {
  name.split('/').any(part => part.starts_with(".") or part.starts_with("~$"))
}

// Returns the name of a hidden file in the same folder as `name`.
pub fn hidden_beside(name: Str, stem: Str) -> Text {
  claim is_hidden(result)

  slash = name.find_last('/') else return ".{stem}"
  proof parts_join(name[..slash], '/', ".{stem}")
  "{name[..slash]}/.{stem}"
}

// Whether this is a name that braille has while it's displaced. See placing.stet.
pub fn is_aside(name: Str) -> Bool {
  is_hidden(name) and name.contains(".fresh-braille-") and name.ends_with(".aside")
}

// Returns the name of `file` in the same folder as `name`.
pub fn beside(name: Str, file: Str) -> Text {
  slash = name.find_last('/') else return file
  "{name[..slash]}/{file}"
}

// Returns what follows the last dot, in lower case.
pub fn extension_of(name: Str) -> Text? {
  dot = try name.find_last('.')
  name[dot + 1..].lower_ascii()
}

pub fn Naming.is_chapter(self, name: Str) -> Bool {
  extension_of(name) is some(extension)
    and @types.any(known => known == extension)
    and not is_hidden(name)
}

// The chapter's own extension stays in the name, so cells.txt and cells.docx can't collide.
pub fn Naming.braille_of(self, chapter: Str) -> Text {
  claim not @is_chapter(result)

  "{chapter}.{@braille_type}"
}

const offer_mark = ".to-check"

// Where new braille is offered while hand corrections hold it back.
pub fn Naming.offer_of(self, chapter: Str) -> Text {
  claim not @is_chapter(result)

  @braille_of("{chapter}{offer_mark}")
}

// The two files that may be embossed for a chapter.
pub type Output = braille | offer

pub fn Naming.name_of(self, chapter: Str, output: Output) -> Text {
  claim not @is_chapter(result)

  match output {
    :braille => @braille_of(chapter)
    :offer => @offer_of(chapter)
  }
}

// Returns the file that this would be the braille or the offer of, whatever that file's type.
pub fn Naming.source_of(self, name: Str) -> Text? {
  name.strip_suffix("{offer_mark}.{@braille_type}") else name.strip_suffix(".{@braille_type}")
}

// Returns the chapter that a change to this file bears on: itself, or the one it's the braille or
// the offer of.
pub fn Naming.chapter_of(self, name: Str) -> Text? {
  claim if @is_chapter(name) { result == name }

  chapter: Text = @source_of(name) else name
  if @is_chapter(chapter) { chapter } else { none }
}

pub proof fn offers_have_their_own_names(naming: Naming, first: Str, second: Str) {
  claim if naming.offer_of(first) == naming.offer_of(second) { first == second }
  claim naming.offer_of(first) != naming.braille_of(first)
}

pub proof fn chapters_never_share_braille(naming: Naming, first: Str, second: Str) {
  claim if naming.braille_of(first) == naming.braille_of(second) { first == second }
}
