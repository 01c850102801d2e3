// What callers ask to have filed.

// `language` is a tag such as "en" or "pt-BR", or "" if it isn't known.
pub data Entry { text: Text, language: Text, kind: Kind }

pub type Kind = title | organization

pub fn Entry.title(text: Str, language: Str) -> Entry { Entry { text, language, kind: :title } }

pub fn Entry.organization(text: Str, language: Str) -> Entry {
  Entry { text, language, kind: :organization }
}
