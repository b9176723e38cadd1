// How owners are named in a sentence.
import locale
import ../../src/estates { Owner }

// As in "Aino and Eero", in the order of `owners`.
pub fn names_of(owner_ids: [Text], owners: [Owner]) -> Text {
  locale.list(owners.filter(owner => owner_ids.has(owner.id)).map(owner => owner.name))
}
