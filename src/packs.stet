// Reads all the images, one pack at a time, since each seller has a scheme of their own.
import ./doubts { Doubt }
import ./meanings { Described, Habits }
import ./names { Name }
import ./naming
import ./numbers { Numbering, Stripped }
import ./phrases
import ./properties { Property }
import ./sizes { Dimensions }
import ./slots { Extension }
import ./words { Word }

// Two packs may each have an "oak", and their images must not be mixed.
pub data MaterialId { pack: Text, name: Text }

// What an image turned out to be.
pub data Reading {
  path: Text,
  extension: Extension,
  material: MaterialId,
  base: MaterialId,  // The material without the words after the property, such as VAR2.
  property: Property,
  tile: Text?,
  size: Dimensions?,
  is_set_aside: Bool = false,  // It already has a doubt, and only shows that its tile exists.
}

// A shared image has a reading in each variant.
pub spec fn Reading.is_same_image(self, other: Reading) -> Bool {
  @path == other.path
    and @extension == other.extension
    and @property == other.property
    and @tile == other.tile
    and @size == other.size
    and @is_set_aside == other.is_set_aside
}

pub data Readings { understood: List<Reading> = [], doubts: Map<Text, Doubt> = Map() }

fn reading_of(image: Described, stripped: Stripped) -> Reading {
  pack = words.hyphenate(image.name.pack)
  Reading {
    path: image.name.path,
    extension: image.name.extension,
    material: MaterialId { pack, name: naming.material_name(pack, stripped) },
    base: MaterialId { pack, name: naming.base_name(pack, stripped) },
    property: image.property,
    tile: stripped.tile,
    size: image.name.size,
  }
}

fn Readings.add_pack(edit self, take pack: List<Name>) {
  id_maps = phrases.find_id_maps(pack)
  for path in id_maps { @doubts[path] = :no_property }
  pack.retain(name => not id_maps.has(name.path))
  phrases.respell(edit pack)

  habits = Habits.learn(pack)
  var images = List<Described>()
  for name in pack {
    images.push(habits.describe(name) catch doubt {
      @doubts[name.path] = doubt
      continue
    })
  }

  numbering = Numbering.learn(images)
  for image in images {
    stripped = numbering.strip(image) catch doubt {
      // Without the dimensions its numbers couldn't be judged, so that's the thing to mend.
      @doubts[image.name.path] = if image.name.size is none { :not_listed } else { doubt }

      // If only the list is at fault, the image's material still has its tile.
      as_named = numbering.strip(image, :names) catch _ { continue }
      if as_named.tile is not none {
        @understood.push(Reading { ..reading_of(image, as_named), is_set_aside: true })
      }

      continue
    }

    @understood.push(reading_of(image, stripped))
  }
}

pub fn read_all(paths: [Text], dimensions: Map<Text, Dimensions>, source_name: Str) -> Readings {
  all_names = names.parse_all(paths, dimensions, source_name)
  var readings = Readings {}
  for _, pack in take all_names.group_by(name => words.hyphenate(name.pack)) {
    readings.add_pack(pack)
  }

  readings
}
