fn spans(name: Str) -> List<(Int, Int)> {
  find_terms(words.split(name)).map(term => (Int(term.start), Int(term.end)))
}

test "finds every reading of a name" {
  expect spans("Oak_BaseColor") == [(1, 3), (2, 3)]
  expect spans("Metal_NormalMap") == [(0, 1), (1, 3)]
  expect spans("DISP16") == [(0, 2)] and spans("Disp_16") == [(0, 1)]
}

test "a property's uniform label means that property" {
  property = each(Property.all)
  expect meaning_of(words.glue(words.split(property.label())))?.property == property
}

test "the word map makes an everyday word technical" {
  expect meaning_of("gloss") == Meaning { property: :glossiness, is_technical: false }
  expect meaning_of("glossmap") == Meaning { property: :glossiness, is_technical: true }
}
