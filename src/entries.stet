// Assembles a product's search entry from its parts: the product, its brand, its categories and all
// of their ancestors.
import json { Json }
import ./records { Key, Record }

// The records that were read for a batch. One that the shop doesn't have is `:absent`, and one that
// couldn't be read has no key here.
pub type Parts = Map<Key, Part>
pub type Part = found(Record) | absent

// What the index should do with an entry.
pub type Update = put(document: Text) | delete

data Document is Json {
  product: json.RawJson,
  brand: json.RawJson? = none,
  categories: List<json.RawJson> = [],
}

// Returns none if a part couldn't be read, as the entry would then be wrong.
pub fn assemble(id: Str, parts: Parts) -> Update? {
  // An entry is deleted exactly when the shop said that it has no such product.
  claim (result is some(:delete)) == (parts.get(records.product(id)) is some(:absent))

  :found(product) = try parts.get(records.product(id)) else return :delete
  var document = Document { product: product.contents }

  // This grows as parents are found. It's a set so that a cycle of categories comes to an end.
  var reached = Set.of(product.references), done = 0
  while done < reached.size {
    key = copy reached.key_at(done)
    done += 1
    :found(record) = try parts.get(key) else continue
    reached.extend(record.references)
    match key.kind {
      :brand => document.brand = record.contents
      :category => document.categories.push(record.contents)
      :product => panic("nothing refers to a product")
    }
  }

  :put(json.encode(document))
}
