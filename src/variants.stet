// Some materials come in several colors that share all their other images: Oak_COL_VAR1,
// Oak_COL_VAR2 and one Oak_NRM. Each color becomes a whole material, with copies of the rest.
//
// This file alone decides who borrows, and which lenders have a folder. The sellers' names give the
// loans. A rename can then only bar a variant from its loans, or make a lender keep its folder.
import ./answers { Row }
import ./materials { Materials, are_under_own_names, is_among, is_kept }
import ./packs { MaterialId, Reading, Readings }
import ./renames { Renames, folder_by_rows }
import ./slots { Slot }
import ./waiting { Waiting }

pub data Shares {
  materials: Materials,  // with what they borrowed, but still under their old names
  renames: Renames,
  unlent_tiles: Map<MaterialId, List<Text?>>,  // that count in a folder, beside its images' own
}

// An image that's set aside goes where it would have gone, so that its tile counts there.
pub fn share(readings: Readings, rows: [Row]) -> Shares {
  // Sharing changes no image, and loses none that could be filed.
  claim every _, members in result.materials {
    every member in members { is_among(member, readings.understood) }
  }

  claim every reading in readings.understood {
    reading.is_set_aside() or is_kept(reading, result.materials)
  }

  claim every reading in readings.understood {
    if result.materials.get(reading.material) is some(own) { own.has(reading) }
  }

  // A material that's barred, or that a waiting image may belong to, has only its own images.
  claim any Lending.barred_variants(_, _, _) returned barred {
    keeps_slots_free(result.materials, readings.understood, readings.waiting, barred)
  }

  claim are_under_own_names(result.materials)

  // Rename rows match the folders that these loans would leave.
  own = readings.understood.group_by(reading => reading.material)
  loans = find_loans(readings, own)
  emptied = emptied_lenders(loans)
  renames = Renames(rows, own, emptied, readings.waiting)
  lending = Lending { own, loans, emptied }

  barred = lending.barred_variants(readings, renames)
  kept = lending.kept_lenders(renames, barred)
  unlent_tiles = lending.unlent_tiles(readings.understood, rows)

  var materials = take lending.own, allowed = take lending.loans
  allowed.retain(loan => not loan.is_barred(barred))
  carry_out(edit materials, allowed, kept)
  Shares { materials, renames, unlent_tiles }
}

spec fn keeps_slots_free(
  materials: Materials,
  readings: [Reading],
  waiting: Waiting,
  barred: Set<MaterialId>,
) -> Bool {
  every material, images in materials {
    if barred.has(material) or waiting.has_image_for(material.pack, material.name) {
      every image in images { image.material == material and readings.has(image) }
    }
  }
}

// What a lender gives to a variant.
data Offer {
  images: List<Reading>,
  empties_lender: Bool,  // It has no color, and nothing else that still needs a folder.
}

// A variant that may be unrelated to the lender only gets the images that name no material.
fn is_lent(image: Reading, is_related: Bool) -> Bool {
  image.property != :color and (is_related or image.wording is :property_alone)
}

fn Offer.new(own: [Reading], is_related: Bool) -> Offer {
  claim result.is_from(own)

  empties_lender = own.all(image => {
    is_lent(image, is_related)
      or image.status is :skipped
      or (image.property == :color and image.is_set_aside())
  })

  Offer { images: own.filter(image => is_lent(image, is_related)), empties_lender }
}

spec fn Offer.is_from(self, own: [Reading]) -> Bool {
  (every image in @images { own.has(image) and image.property != :color })
    and (not @empties_lender or every image in own { image.is_set_aside() or @images.has(image) })
}

data Loan {
  lender: MaterialId,
  variant: MaterialId,
  offer: Frozen<Offer>,
  via: List<MaterialId> = [],  // Those that pass the images on, as oak-wet does to oak-wet-old.
}

spec fn Loan.is_from(self, own: Materials) -> Bool {
  own.get(@lender) is some(images) and @offer.is_from(images)
}

// Returns the loan by which one of the variant's own variants gets the same images.
fn Loan.passed_on(self, variant: MaterialId, is_related: Bool) -> Loan {
  claim result.variant == variant and result.lender == @lender and not result.offer.empties_lender
  claim every image in result.offer.images { @offer.images.has(image) }

  images = @offer.images.filter(image => is_lent(image, is_related))
  offer = Frozen.of(Offer { images, empties_lender: false })
  Loan { lender: @lender, variant, offer, via: @via + [@variant] }
}

fn emptied_lenders(loans: [Loan]) -> Set<MaterialId> {
  claim every lender in result {
    any loan in loans { loan.lender == lender and loan.offer.empties_lender }
  }

  var emptied = Set<MaterialId>()
  for loan in loans {
    if loan.offer.empties_lender { emptied.add(loan.lender) }
  }

  emptied
}

fn variants_by_base(images: [Reading]) -> Map<MaterialId, Set<MaterialId>> {
  var variants = Map<MaterialId, Set<MaterialId>>()
  for image in images {
    if image.material == image.base or image.is_set_aside() { continue }
    variants.get_or_insert(image.base, Set()).add(image.material)
  }

  variants
}

fn is_color_of(base: MaterialId, variant: [Reading]) -> Bool {
  variant.any(image => not image.is_set_aside())
    and variant.all(
      image => image.is_set_aside() or (image.property == :color and image.base == base)
    )
}

// A copy would keep such a map out of its slot, even though it's unfiled for now.
fn is_awaited_map(image: Reading) -> Bool { image.property != :color and image.awaits_slot() }

// The words after a leading property may name any material, as in Color_Graffiti. Its base is then
// only its pack or its folder, which needn't make it a variant of Normal_Brick.
fn names_its_base(variant: [Reading]) -> Bool {
  variant.all(image => image.wording is :name_first or image.status is :skipped)
}

// Such a material is never emptied.
spec fn has_color(own: Materials, material: MaterialId) -> Bool {
  own.get(material) is some(images)
    and any image in images { image.property == :color and not image.is_set_aside() }
}

spec fn may_borrow(variant: MaterialId, own: Materials, waiting: Waiting) -> Bool {
  has_color(own, variant) and not waiting.has_image_for(variant.pack, variant.name)
}

// Returns those of a lender's variants that borrow.
fn find_borrowers(
  lender: MaterialId,
  variants: Set<MaterialId>,
  own: Materials,
  waiting: Waiting,
) -> Set<MaterialId> {
  claim every variant in result { may_borrow(variant, own, waiting) }

  // A variant with a normal map of its own isn't just another color, and nor may the rest be.
  if not variants.all(variant => is_color_of(lender, own[variant])) { return Set() }

  variants.filter(variant => {
    not own[variant].any(is_awaited_map) and not waiting.has_image_for(variant.pack, variant.name)
  })
}

// `received` has the loans that were made to the lender, if it's a variant itself.
fn loans_from(
  lender: MaterialId,
  borrowers: Set<MaterialId>,
  own: Materials,
  received: [Loan],
) -> List<Loan> {
  proved require every loan in received { loan.is_from(own) }
  claim every loan in result { borrowers.has(loan.variant) and loan.is_from(own) }

  to_related = Frozen.of(Offer(own[lender], is_related: true))
  to_others = Frozen.of(Offer(own[lender], is_related: false))
  var loans = List<Loan>()
  for variant in borrowers {
    is_related = names_its_base(own[variant])
    loans.push(Loan { lender, variant, offer: if is_related { to_related } else { to_others } })
    for loan in received { loans.push(loan.passed_on(variant, is_related)) }
  }

  loans
}

fn find_loans(readings: Readings, own: Materials) -> List<Loan> {
  claim every loan in result {
    may_borrow(loan.variant, own, readings.waiting) and loan.is_from(own)
  }

  var by_variant = Map<MaterialId, List<Loan>>()
  for lender, variants in variants_by_base(readings.understood) {
    invariant every _, loans in by_variant {
      every loan in loans {
        may_borrow(loan.variant, own, readings.waiting) and loan.is_from(own)
      }
    }

    if not own.has(lender) { continue }
    borrowers = find_borrowers(lender, variants, own, readings.waiting)
    made = loans_from(lender, borrowers, own, by_variant.get(lender) else [])
    for loan in take made { by_variant.get_or_insert(loan.variant, []).push(loan) }
  }

  by_variant.values().flat_map(loans => loans)
}

// How things stand without renames.
data Lending {
  own: Materials,
  loans: List<Loan>,
  emptied: Set<MaterialId>,  // The lenders that have no folder.
}

// Returns the variants in whose new folder an image in doubt may belong.
fn variants_beside_doubts(readings: Readings, renames: Renames) -> Set<MaterialId> {
  in_doubt = renames.old_and_new_names()
    .filter(material => readings.waiting.has_image_for(material.pack, material.name))
  awaited = Set.of(in_doubt.map(material => renames.folder_of(material)))

  // If the lender's name leads to the same folder, its images are that folder's own.
  barred = readings.understood.filter(image => {
    folder = renames.folder_of(image.material)
    awaited.has(folder) and renames.folder_of(image.base) != folder
  })

  Set.of(barred.map(image => image.material))
}

// Returns the variants whose new folder awaits a map that isn't their lender's.
fn Lending.variants_beside_awaited_maps(self, renames: Renames) -> Set<MaterialId> {
  // of awaited maps, by the folder that awaits them
  var owners = Map<MaterialId, Set<MaterialId>>()
  for material, images in @own {
    if @emptied.has(material) or not images.any(is_awaited_map) { continue }
    owners.get_or_insert(renames.folder_of(material), Set()).add(material)
  }

  var lenders = Map<MaterialId, Set<MaterialId>>()  // by variant
  for loan in @loans {
    if loan.offer.images.is_empty() { continue }
    lenders.get_or_insert(loan.variant, Set()).add(loan.lender)
    if loan.offer.images.any(is_awaited_map) {
      owners.get_or_insert(renames.folder_of(loan.variant), Set()).add(loan.lender)
    }
  }

  Set.of(lenders.keys().filter(variant => {
    owners.get(renames.folder_of(variant)) is some(awaited)
      and not lenders[variant].has_all(awaited)
  }))
}

// Returns the variants that the renames keep from borrowing.
fn Lending.barred_variants(self, readings: Readings, renames: Renames) -> Set<MaterialId> {
  if renames.is_empty() { return Set() }
  variants_beside_doubts(readings, renames).union(@variants_beside_awaited_maps(renames))
}

// A variant that can't borrow has nothing to pass on.
fn Loan.is_barred(self, barred: Set<MaterialId>) -> Bool {
  barred.has(@variant) or @via.any(variant => barred.has(variant))
}

// Returns the emptied lenders that keep their folder, for an image that loses its slot to a set's
// own wherever it's borrowed. One can't if a rename has taken its name, since its images would be
// own ones there.
fn Lending.kept_lenders(self, renames: Renames, barred: Set<MaterialId>) -> Set<MaterialId> {
  if renames.is_empty() or @emptied.is_empty() { return Set() }

  var own_slots = Map<MaterialId, Set<Slot>>()  // by folder
  for material, images in @own {
    if @emptied.has(material) { continue }
    own_slots.get_or_insert(renames.folder_of(material), Set())
      .extend(images.filter_map(image => image.slot()))
  }

  var wanted = Set<Text>()
  for loan in @loans {
    if barred.has(loan.variant) { continue }
    taken = own_slots[renames.folder_of(loan.variant)]
    for image in loan.offer.images {
      if image.slot() is some(slot) and not taken.has(slot) { wanted.add(image.path) }
    }
  }

  @emptied.filter(lender => {
    not own_slots.has(lender)
      and @own[lender].any(image => image.status is :ready(_) and not wanted.has(image.path))
  })
}

// An emptied lender may have images that are set aside and not lent, such as a skipped color.
// Returns their tiles, by the folder that they would have joined.
fn Lending.unlent_tiles(self, images: [Reading], rows: [Row]) -> Map<MaterialId, List<Text?>> {
  var tiles = Map<MaterialId, List<Text?>>()
  set_aside = images.filter(image => image.is_set_aside() and @emptied.has(image.material))
  if set_aside.is_empty() { return tiles }

  lent = Set.of(@loans.flat_map(loan => loan.offer.images.filter(image => image.is_set_aside())))
  for image in set_aside {
    if image.tile is none or lent.has(image) { continue }
    tiles.get_or_insert(folder_by_rows(rows, image.material), []).push(image.tile)
  }

  tiles
}

fn Loan.copies(self) -> List<Reading> {
  claim every image in result {
    image.material == @variant and is_among(image, @offer.images)
  }

  claim every image in @offer.images { is_among(image, result) }

  @offer.images.map(image => Reading { ..image, material: @variant, lender: @lender })
}

fn lend(edit materials: Materials, loans: [Loan]) {
  proved require every loan in loans { loan.is_from(materials) }
  claim every material, own in old materials {
    materials.get(material) is some(images) and every image in own { images.has(image) }
  }

  claim every material, images in materials {
    (old materials).get(material) is some(own) and every image in images {
      own.has(image)
        or (image.material == material
          and is_kept(image, old materials)
          and any loan in loans { loan.variant == material })
    }
  }

  claim every loan in loans {
    materials.get(loan.variant) is some(images)
      and every image in loan.offer.images { is_among(image, images) }
  }

  for at, loan in loans {
    invariant every done in loans[..at] {
      materials.get(done.variant) is some(images)
        and every image in done.offer.images { is_among(image, images) }
    }

    materials[loan.variant] += loan.copies()
  }
}

// Makes the loans, and removes the lenders that they empty, apart from the `kept` ones.
fn carry_out(edit materials: Materials, loans: [Loan], kept: Set<MaterialId>) {
  proved require every loan in loans {
    has_color(materials, loan.variant) and loan.is_from(materials)
  }

  claim every _, own in old materials {
    every image in own { image.is_set_aside() or is_kept(image, materials) }
  }

  claim every material, images in materials {
    (old materials).get(material) is some(own)
      and (every image in own { images.has(image) })
      and every image in images {
        own.has(image)
          or (image.material == material
            and is_kept(image, old materials)
            and any loan in loans { loan.variant == material })
      }
  }

  emptied = emptied_lenders(loans)
  lend(edit materials, loans)
  spec lent = materials
  prove every loan in loans { not emptied.has(loan.variant) }
  prove every _, own in old materials {
    every image in own {
      image.is_set_aside()
        or any material, images in lent { not emptied.has(material) and is_among(image, images) }
    }
  }

  for lender in emptied {
    invariant every material, images in lent {
      emptied.has(material) or materials.get(material) == images
    }

    invariant every material, images in materials { lent.get(material) == images }

    if not kept.has(lender) { _ = materials.swap_remove(lender) }
  }
}
