// What callers ask to have filed.

import ./spaces { characters }
import ./words { leaves_ink }

pub data Entry {
  text: Text,
  // A tag such as "en" or "pt-BR", or "" if the language isn't known.
  language: Text,
  kind: Kind,
  // Set this where the first or last word only looks like an article, as in "A to Z Plumbing" or
  // "Smith, A".
  is_exempt: Bool = false,
}

// Only an organization has a legal ending, so the title "Bad Company" keeps both its words.
pub type Kind = title | organization

pub fn Entry.title(text: Str, language: Str, is_exempt: Bool = false) -> Entry {
  Entry { text, language, kind: :title, is_exempt }
}

pub fn Entry.organization(text: Str, language: Str, is_exempt: Bool = false) -> Entry {
  Entry { text, language, kind: :organization, is_exempt }
}

// Returns the part of a tag that names the language, so that "en", "en-GB" and "EN_us" are one.
pub fn language_of(tag: Str) -> Text {
  spec written = tag.trim()

  // It's all of the tag before its first hyphen or underscore, in lower case.
  claim result.size <= written.size
  claim every at, byte in result.bytes {
    byte == written[at].lower_ascii() and byte is not '-' | '_'
  }

  claim result.size == written.size or written[result.size] is '-' | '_'

  tag.trim().cut('-').0.cut('_').0.lower_ascii()
}

pub spec fn is_blank(entry: Entry) -> Bool { characters(entry.text).filter(leaves_ink).size == 0 }
