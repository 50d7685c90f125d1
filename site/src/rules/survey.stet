// Everything that's recorded on one voyage.
import json { Json }
import unicode
import ./basket { Basket, BasketId, HeavyBasket, heaviest_unqueried }
import ./estimate { Estimate, estimate }
import ./fish { Fish }
import ./fish_log { FishLog, keeps_the_record }
import ./haul { Haul }
import ./sample { Sample, sample_of }
import ./sheet { Grade, HaulId, Sheet, SpeciesId }
import ./species { Species }
import ./units { BasketWeight }

pub type SurveyName = Text where not it.is_blank(), "Enter a name for the survey."

pub type Survey {
  pub readonly name: SurveyName,
  pub readonly species: Map<SpeciesId, Species> = Map(),
  pub readonly hauls: Map<HaulId, Haul> = Map(),
  pub readonly baskets: List<Basket> = [],
  pub readonly log: FishLog = FishLog(),
  last_id: Int = 0,
}
  // Every fish and basket has its haul and its species.
  claim every fish in @log.all {
    @hauls.has(fish.sheet.haul) and @species.has(fish.sheet.species)
  }
  claim every basket in @baskets {
    @hauls.has(basket.sheet.haul) and @species.has(basket.sheet.species)
  }
  // A new haul or species never takes the id, and so the fish, of another.
  claim every id, _ in @hauls { Int(id) <= @last_id }
  claim every id, _ in @species { Int(id) <= @last_id }
  // The CSV files know a haul only by its number, and a species by its name.
  // allow(slow-guard): A voyage has a few hundred hauls at most.
  claim every id, haul in @hauls {
    every other_id, other in @hauls { id == other_id or haul.number != other.number }
  }
  // allow(slow-guard): It has no more species than that.
  claim every id, species in @species {
    every other_id, other in @species { id == other_id or species.name != other.name }
  }
  // No two baskets share an id, or ticking or removing one would reach the other.
  claim every basket in @baskets { Int(basket.id) <= @last_id }
  claim every at in 1..@baskets.size { Int(@baskets[at - 1].id) < Int(@baskets[at].id) }
  claim every method { keeps_the_record(old @log.all, @log.all) }

pub Survey is Json

// The name, species, hauls and baskets are as they were.
pub spec fn changes_only_fish(before: Survey, after: Survey) -> Bool {
  identical(after, Survey { ..before, log: after.log })
}

// Every other fish is as it was too.
pub spec fn changes_only_fish_at(position: Size, before: Survey, after: Survey) -> Bool {
  changes_only_fish(before, after)
    and after.log.all.size == before.log.all.size
    and every at in 0..before.log.all.size {
      at == position or after.log.all[at] == before.log.all[at]
    }
}

// `gone` means that what was to be changed isn't there, as when another tab has removed it.
pub type SurveyRefusal = gone | haul_number_taken | species_name_taken | in_use

pub fn Survey.new(take name: SurveyName) -> Survey { Survey { name } }

pub fn Survey.with_species(take name: SurveyName, all_species: [Species]) -> Survey {
  require every later in 0..all_species.size {
    every earlier in 0..later { all_species[earlier].name != all_species[later].name }
  }

  claim result.name == name and identical(result.species.values(), all_species)
  claim result.hauls.is_empty() and result.baskets.is_empty() and result.log.all.is_empty()

  var survey = Survey(name)
  for species in all_species {
    id = SpeciesId(survey.new_id())
    survey.species[id] = species
  }

  survey
}

// Any change that's saved goes through here, so none can swap in a survey that has lost a fish.
pub fn Survey.amend<R: Owned, E>(edit self, change: pure fn(edit Survey) -> R fails E) -> R
    fails E {
  claim keeps_the_record(old @log.all, @log.all)

  change(edit self)
}

pub fn Survey.rename(edit self, take name: SurveyName) {
  claim identical(self, Survey { ..old self, name })

  @name = name
}

pub fn Survey.has(self, sheet: Sheet) -> Bool {
  @hauls.has(sheet.haul) and @species.has(sheet.species)
}

// Changes the haul that has this id, or adds one if there's no id.
pub fn Survey.save_haul(edit self, id: HaulId?, take haul: Haul) -> HaulId {
  spec is_free = every other_id, other in old @hauls {
    other_id == id or other.number != (old haul).number
  }

  claim succeeds == (is_free and is_new_or_in(id, old @hauls))
  claim identical(self, Survey { ..old self, hauls: @hauls, last_id: @last_id })
  claim if fails {
    identical(self, old self)
  } else {
    is_saved(haul, id, result, old @hauls, @hauls)
  }

  if id is some(known) and not @hauls.has(known) { fail SurveyRefusal.gone }
  if @hauls.any((other_id, other) => other_id != id and other.number == haul.number) {
    fail SurveyRefusal.haul_number_taken
  }

  saved_id = id else HaulId(@new_id())
  @hauls[saved_id] = haul
  saved_id
}

// Changes the species that has this id, or adds one if there's no id.
pub fn Survey.save_species(edit self, id: SpeciesId?, take species: Species) -> SpeciesId {
  spec is_free = every other_id, other in old @species {
    other_id == id or unicode.name_key(other.name) != unicode.name_key((old species).name)
  }

  claim succeeds == (is_free and is_new_or_in(id, old @species))
  claim identical(self, Survey { ..old self, species: @species, last_id: @last_id })
  claim if fails {
    identical(self, old self)
  } else {
    is_saved(species, id, result, old @species, @species)
  }

  if id is some(known) and not @species.has(known) { fail SurveyRefusal.gone }
  name = unicode.name_key(species.name)
  if @species.any((other_id, other) => other_id != id and unicode.name_key(other.name) == name) {
    fail SurveyRefusal.species_name_taken
  }

  saved_id = id else SpeciesId(@new_id())
  @species[saved_id] = species
  saved_id
}

spec fn is_new_or_in<K: Key, V>(id: K?, entries: Map<K, V>) -> Bool {
  if id is some(known) { entries.has(known) } else { true }
}

// The value is under the id that was given, or else under an unused one, and no other has changed.
spec fn is_saved<K: Key, V>(
  value: V,
  id: K?,
  saved_id: K,
  before: Map<K, V>,
  after: Map<K, V>,
) -> Bool {
  (if id is none { not before.has(saved_id) } else { id == saved_id })
    and after.get(saved_id) is some(saved)
    and identical(saved, value)
    and keeps_all_but(saved_id, before, after)
}

spec fn keeps_all_but<K: Key, V>(id: K, before: Map<K, V>, after: Map<K, V>) -> Bool {
  every other: K {
    other == id or identical(after.get(other), before.get(other))
  }
}

// Whether any fish or basket is on one of these sheets. A fish that's struck out is still on its.
pub fn Survey.has_entries(self, is_wanted: fn(Sheet) -> Bool) -> Bool {
  @baskets.any(basket => is_wanted(basket.sheet)) or @log.all.any(fish => is_wanted(fish.sheet))
}

pub fn Survey.remove_haul(edit self, id: HaulId) {
  claim fails
    == (@baskets.any(it => it.sheet.haul == id) or @log.all.any(it => it.sheet.haul == id))
  claim identical(self, Survey { ..old self, hauls: @hauls })
  claim if fails { identical(self, old self) } else { not @hauls.has(id) }
  claim keeps_all_but(id, old @hauls, @hauls)

  if @has_entries(sheet => sheet.haul == id) { fail SurveyRefusal.in_use }
  @hauls.retain((other, _) => other != id)
}

pub fn Survey.remove_species(edit self, id: SpeciesId) {
  claim fails
    == (@baskets.any(it => it.sheet.species == id) or @log.all.any(it => it.sheet.species == id))
  claim identical(self, Survey { ..old self, species: @species })
  claim if fails { identical(self, old self) } else { not @species.has(id) }
  claim keeps_all_but(id, old @species, @species)

  if @has_entries(sheet => sheet.species == id) { fail SurveyRefusal.in_use }
  @species.retain((other, _) => other != id)
}

pub fn Survey.add_basket(
  edit self,
  sheet: Sheet,
  grade: Grade,
  weight: BasketWeight,
  is_sample: Bool,
) {
  claim succeeds == (old @hauls.has(sheet.haul) and old @species.has(sheet.species))
  claim identical(self, Survey { ..old self, baskets: @baskets, last_id: @last_id })
  claim if fails {
    identical(self, old self)
  } else {
    @baskets == old @baskets + [Basket { id: BasketId(@last_id), sheet, grade, weight, is_sample }]
  }

  if not @has(sheet) { fail SurveyRefusal.gone }
  id = BasketId(@new_id())
  @baskets.push(Basket { id, sheet, grade, weight, is_sample })
}

// Adds a basket whose weight has just been typed.
pub fn Survey.weigh_basket(
  edit self,
  sheet: Sheet,
  grade: Grade,
  weight: BasketWeight,
  is_sample: Bool,
  is_confirmed: Bool,
) {
  claim succeeds == (old @has(sheet) and (weight <= 100 or is_confirmed))
  claim identical(self, Survey { ..old self, baskets: @baskets, last_id: @last_id })
  claim if fails {
    identical(self, old self)
  } else {
    @baskets == old @baskets + [Basket { id: BasketId(@last_id), sheet, grade, weight, is_sample }]
  }

  // Unless she has confirmed it, the catch never gains more than 100 kg.
  claim is_confirmed or @baskets.sum(it => it.weight) <= old @baskets.sum(it => it.weight) + 100

  if weight > heaviest_unqueried and not is_confirmed { fail HeavyBasket {} }
  @add_basket(sheet, grade, weight, is_sample)
}

pub fn Survey.set_sampled(edit self, id: BasketId, is_sample: Bool) {
  claim succeeds == old @baskets.any(basket => basket.id == id)
  claim identical(self, Survey { ..old self, baskets: @baskets })
  claim @baskets.size == old @baskets.size
  claim every at, was in old @baskets {
    @baskets[at] == if was.id == id { Basket { ..was, is_sample } } else { was }
  }

  position = @baskets.find_where(basket => basket.id == id) else fail SurveyRefusal.gone
  @baskets[position].is_sample = is_sample
}

pub fn Survey.remove_basket(edit self, id: BasketId) {
  claim identical(self, Survey { ..old self, baskets: @baskets })
  claim @baskets == old @baskets.filter(basket => basket.id != id)

  // It never takes a second basket with it.
  claim @baskets.size >= old @baskets.size - 1

  prove every later in 0..@baskets.size {
    every earlier in 0..later { Int(@baskets[earlier].id) < Int(@baskets[later].id) }
  }

  prove @baskets.count(basket => basket.id == id) <= 1
  @baskets.retain(basket => basket.id != id)
}

pub fn Survey.add_fish(edit self, fish: Fish) {
  if not @has(fish.sheet) { fail SurveyRefusal.gone }
  @log.add(fish)
}

pub fn Survey.replace_fish(edit self, position: Size, fish: Fish) {
  if position >= @log.all.size or not @has(fish.sheet) { fail SurveyRefusal.gone }
  @log.replace(position, fish)
}

fn Survey.new_id(edit self) -> Int {
  @last_id += 1
  @last_id
}

// Returns this haul's sheets that have a basket or a fish on them.
pub fn Survey.sheets_in(self, haul: HaulId) -> List<Sheet> {
  claim every sheet: Sheet {
    result.has(sheet)
      == (sheet.haul == haul
        and (@baskets.any(it => it.sheet == sheet) or @log.all.any(it => it.sheet == sheet)))
  }

  sheets = @species.keys().map(species => Sheet { haul, species })
  sheets.filter(sheet => @has_entries(other => other == sheet))
}

pub fn Survey.sample(self, sheet: Sheet, grade: Grade) -> Sample {
  sample_of(@baskets, @log.all, sheet, grade)
}

// This is the estimate that the page shows and the CSV file holds.
pub fn Survey.estimate_for(self, sheet: Sheet) -> Estimate {
  claim if @species.get(sheet.species) is some(species) {
    result == estimate(@baskets, @log.all, sheet, species.class_width)
  } else {
    result.samples.is_empty() and result.classes.is_empty()
  }

  // No basket is left out, and no fish is unless it's struck out, however odd it is.
  claim result.caught() == @baskets.filter(it => it.sheet == sheet).sum(it => it.weight)
  claim result.measured() == @log.all.count(it => it.sheet == sheet and not it.is_struck)

  // The other screens show the same samples, and each share in a class is scaled by its own.
  claim every sample in result.samples { sample == @sample(sheet, sample.grade) }
  claim every row in result.classes {
    every share in row.shares {
      share.estimated == @sample(sheet, share.grade).scale(share.measured)
    }
  }

  species = @species.get(sheet.species) else return Estimate { samples: [], classes: [] }
  estimate(@baskets, @log.all, sheet, species.class_width)
}

// A missing part would be read as an empty one, and so any file with a name as an empty survey.
pub fn Survey.from_backup(text: Str) -> Survey? {
  claim result is none or result == json.try_decode<Survey>(text)

  file = json.parse(text) catch _ { return none }
  parts = ["species", "hauls", "baskets", "log", "last_id"]
  if parts.any(part => file.root().get(part) is none) { return none }
  json.try_decode<Survey>(text)
}

pub proof fn a_saved_survey_reads_back(survey: Survey) {
  claim json.try_decode<Survey>(json.encode(survey)) == survey
}
