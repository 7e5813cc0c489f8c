// Assembles a product's search entry from its parts: the product, its brand, its categories and all
// of their ancestors.
import json { Json }
import ./records { Key, Record }

// The records that were read for a batch. One that the shop doesn't have is `:absent`, and one that
// couldn't be read has no key here.
pub type Parts = Map<Key, Part>
pub type Part = found(Record) | absent

// What the index should do with an entry.
pub type Update = put(document: Text) | delete

data Document is Json {
  product: json.RawJson,
  brand: json.RawJson? = none,
  categories: List<json.RawJson> = [],
}

spec fn refers_to(parts: Parts, source: Key, target: Key) -> Bool {
  parts.get(source) is some(:found(record)) and record.references.has(target)
}

// The records that a product refers to, directly or through others, nearest first. It's a set so
// that a cycle of categories comes to an end.
fn reached_from(product: Record, parts: Parts) -> Set<Key> {
  // None is left out.
  claim every key in product.references { result.has(key) }
  claim every source in result {
    every key: Key {
      if refers_to(parts, source, key) { result.has(key) }
    }
  }

  // Each is there because the product or an earlier one refers to it.
  claim every at in 0..result.size {
    product.references.has(result.key_at(at))
      or any earlier in 0..at { refers_to(parts, result.key_at(earlier), result.key_at(at)) }
  }

  var reached = Set.of(product.references), done = 0
  while done < reached.size {
    invariant 0 <= done <= reached.size
    invariant every at in 0..done {
      every key: Key {
        if refers_to(parts, reached.key_at(at), key) { reached.has(key) }
      }
    }

    invariant every at in 0..reached.size {
      product.references.has(reached.key_at(at)) or any earlier in 0..at {
        refers_to(parts, reached.key_at(earlier), reached.key_at(at))
      }
    }

    if parts.get(reached.key_at(done)) is some(:found(record)) { reached.extend(record.references) }
    done += 1
  }

  reached
}

// The records that an entry is made from, as far as these parts show.
pub fn needed(id: Str, parts: Parts) -> List<Key> {
  key = records.product(id)
  some(:found(product)) = parts.get(key) else return [key]
  [key] + reached_from(product, parts).into_list()
}

// The shop's JSON for those of these records that exist and are of this kind.
spec fn contents_of(keys: [Key], kind: records.Kind, parts: Parts) -> [json.RawJson] {
  key = keys.last() else return []
  earlier = contents_of(keys[..keys.size - 1], kind, parts)
  if key.kind == kind and parts.get(key) is some(:found(record)) {
    earlier + [record.contents]
  } else {
    earlier
  }
}

fn document_of(product: Record, keys: [Key], parts: Parts) -> Document? {
  claim (result is not none) == every key in keys { parts.has(key) }
  claim if result is some(document) {
    identical(document.product, product.contents)
      and identical(document.brand, contents_of(keys, :brand, parts).last())
      and identical(document.categories[..], contents_of(keys, :category, parts))
  }

  var document = Document { product: product.contents }
  for at, key in keys {
    invariant identical(document.brand, contents_of(keys[..at], :brand, parts).last())

    // The categories keep the order of their keys.
    invariant identical(document.categories[..], contents_of(keys[..at], :category, parts))

    :found(record) = try parts.get(key) else continue
    match key.kind {
      :brand => document.brand = record.contents
      :category => document.categories.push(record.contents)
      :product => panic("nothing refers to a product")
    }
  }

  document
}

// Returns none if a part couldn't be read, as the entry would then be wrong.
pub fn assemble(id: Str, parts: Parts) -> Update? {
  // An entry is deleted exactly when the shop said that it has no such product.
  claim (result is some(:delete)) == (parts.get(records.product(id)) is some(:absent))
  claim parts.has(records.product(id)) or result is none

  // Otherwise it holds the product and all that the product reaches.
  claim if parts.get(records.product(id)) is some(:found(record)) {
    if document_of(record, reached_from(record, parts).into_list(), parts) is some(document) {
      result is some(:put(text)) and text == json.encode(document)
    } else {
      result is none
    }
  }

  :found(product) = try parts.get(records.product(id)) else return :delete
  :put(json.encode(try document_of(product, reached_from(product, parts).into_list(), parts)))
}
