// The shop's records, and the references between them. A product refers to a brand and to
// categories, and a category refers to its parent. Nothing refers to a product.
import json { Json }

pub type Kind = product | brand | category
pub data Key { kind: Kind, id: Text }

// A place in the shop's feed. Each change has a higher one than the change before it.
pub type Position = Int where it >= 0

// `contents` is the shop's own JSON object, which goes into entries unread.
pub data Record { contents: json.RawJson, references: List<Key> }

data ProductLinks is Json { brand: Text?, categories: List<Text> = [] }
data BrandLinks is Json {}
data CategoryLinks is Json { parent: Text? }

pub fn product(id: Str) -> Key { Key { kind: :product, id } }
pub fn brand(id: Str) -> Key { Key { kind: :brand, id } }
pub fn category(id: Str) -> Key { Key { kind: :category, id } }

// Fails unless `contents` is an object whose references are well formed.
pub fn parse(kind: Kind, take contents: json.RawJson) -> Record {
  var references = List<Key>()
  match kind {
    :product => {
      links = contents.decode<ProductLinks>()
      if links.brand is some(id) { references.push(brand(id)) }
      for id in links.categories { references.push(category(id)) }
    }
    :brand => _ = contents.decode<BrandLinks>()
    :category => if contents.decode<CategoryLinks>().parent is some(id) {
      references.push(category(id))
    }
  }

  Record { contents, references }
}
