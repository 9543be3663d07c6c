// An invented seller who abbreviates to single letters, so that each letter's meaning is known.
import ./properties { Property }

// What the seller calls each image. It's spelled out unless it's a letter.
pub type ColorWord = d | c | a | b | albedo
pub type FinishWord = r | g | s | roughness | glossiness
pub type HeightWord = h | d | height
pub type SpecularWord = s | r | specular

pub data Scheme {
  color: ColorWord,
  finish: FinishWord,
  height: HeightWord?,
  specular: SpecularWord?,
}

// `is_clear` says whether the material's other images rule out the word's other meanings.
pub data Image { word: Text, truth: Property, is_clear: Bool = true }

pub fn Scheme.images(self) -> List<Image> {
  var images: List<Image> = [
    Image { word: "n", truth: :normal },
    Image { word: "e", truth: :emission },
    Image { word: "o", truth: :ao, is_clear: false },
    Image { word: "m", truth: :metalness, is_clear: @finish != :s },
    Image {
      word: @color.name,
      truth: :color,
      is_clear: @color != :b and not (@color == :a and @height == :d),
    },
    Image {
      word: @finish.name,
      truth: if @finish is :r | :roughness { :roughness } else { :glossiness },
      is_clear: @finish != :s or @specular == :specular,
    },
  ]

  // No seller gives one letter two meanings.
  if @height is some(word) and word.name != @color.name {
    is_clear = word != :d or @color is :c | :albedo
    images.push(Image { word: word.name, truth: :height, is_clear })
  }

  if @specular is some(word) and word.name != @finish.name {
    // R is only known for reflection beside a plain glossiness map (see NOTES.md).
    if word != :r or @finish is :g | :glossiness {
      images.push(Image { word: word.name, truth: :specular, is_clear: word != :r })
    }
  }

  images
}
